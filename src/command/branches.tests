// What becomes of the statements around a check.
import server/scenarios { CommandResult, run_command, write_file }
import ../main { run_on, with_folder }

test "a match on a switch leaves the case that fits, with its comment" with scenarios {
  app = """
    --- views.py
    def show(cart):
        match variant("layout"):
            case "list":
                rows(cart)
            case "grid" | "tiles":
                # Two to a row.
                tiles(cart)
            case _:
                fail()
    """

  stdout = """
    --- a/views.py
    +++ b/views.py
    @@ -1,9 +1,3 @@
     def show(cart):
    -    match variant("layout"):
    -        case "list":
    -            rows(cart)
    -        case "grid" | "tiles":
    -            # Two to a row.
    -            tiles(cart)
    -        case _:
    -            fail()
    +    # Two to a row.
    +    tiles(cart)

    """

  expect run_on("list app", "check variant(SWITCH)\nlayout = \"grid\"\n", app)
    == CommandResult { stdout }
}

test "an elif that's always true becomes the else, and a loop that never runs goes" with scenarios {
  app = """
    --- views.py
    def pay(user):
        if user.is_guest:
            sign_in()
        elif is_enabled("snow"):
            snow()
        elif is_enabled("new_pay"):
            tap()  # at once
        elif user.has_card:
            swipe()
        while is_enabled("snow"):
            shovel()
    """

  stdout = """
    --- a/views.py
    +++ b/views.py
    @@ -1,11 +1,5 @@
     def pay(user):
         if user.is_guest:
             sign_in()
    -    elif is_enabled("snow"):
    -        snow()
    -    elif is_enabled("new_pay"):
    +    else:
             tap()  # at once
    -    elif user.has_card:
    -        swipe()
    -    while is_enabled("snow"):
    -        shovel()

    """

  expect run_on("list app", "new_pay = True\nsnow = False\n", app) == CommandResult { stdout }
}

test "dead code stays, and is reported, if it has a function's last yield" with scenarios {
  app = """
    --- views.py
    def offers():
        if is_enabled("new_pay"):
            return
        yield "gift"
    """

  stdout = """
    --- a/views.py
    +++ b/views.py
    @@ -1,4 +1,3 @@
     def offers():
    -    if is_enabled("new_pay"):
    -        return
    +    return
         yield "gift"

    """

  stderr = """
    views.py:4: this can't run now, but removing it would change the rest
    no file names the switch snow

    """

  expect run_on("list app", "new_pay = True\nsnow = False\n", app)
    == CommandResult { stdout, stderr }
}

test "a call among a check's arguments moves above it, with the file's own line ends"
    with scenarios {
  views = """
    def pay():
        if is_enabled("new_pay", load_user()):
            tap()
        else:
            swipe()

    """

  hunk = """
     def pay():
    -    if is_enabled("new_pay", load_user()):
    -        tap()
    -    else:
    -        swipe()
    +    load_user()
    +    tap()

    """

  stdout = "--- a/views.py\n+++ b/views.py\n@@ -1,5 +1,3 @@\n{hunk.replace("\n", "\r\n")}"
  stderr = """
    views.py:2: this is kept only in case it has side effects
    no file names the switch snow

    """

  with_folder("new_pay = True\nsnow = False\n", "", () => {
    write_file("app/views.py", views.replace("\n", "\r\n"))
    expect run_command("list app") == CommandResult { stdout, stderr }
  })
}

test "a string that's lifted doesn't become a docstring" with scenarios {
  app = """
    --- views.py
    def pay():
        if not is_enabled("holiday"):
            "Internal: ask billing first."
            charge()
    """

  stdout = """
    --- a/views.py
    +++ b/views.py
    @@ -1,4 +1,4 @@
     def pay():
    -    if not is_enabled("holiday"):
    -        "Internal: ask billing first."
    -        charge()
    +    pass
    +    "Internal: ask billing first."
    +    charge()

    """

  expect run_on("list app", "holiday = False\n", app) == CommandResult { stdout }
}

test "a string doesn't become a docstring when the code above it goes" with scenarios {
  app = """
    --- views.py
    class Page:
        if is_enabled("holiday"):
            snow = 1
        # An old note.
        "Not for the help page."

    def show():
        "Shows the page."
        if is_enabled("holiday"):
            banner()
        "Nor is this."
        return page()
    """

  stdout = """
    --- a/views.py
    +++ b/views.py
    @@ -1,12 +1,9 @@
     class Page:
    -    if is_enabled("holiday"):
    -        snow = 1
    +    pass
         # An old note.
         "Not for the help page."
    {" "}
     def show():
         "Shows the page."
    -    if is_enabled("holiday"):
    -        banner()
         "Nor is this."
         return page()

    """

  expect run_on("list app", "holiday = False\n", app) == CommandResult { stdout }
}
