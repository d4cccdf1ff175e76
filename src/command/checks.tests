// Which calls are checks, and what becomes of the code around them.
import server/scenarios { CommandResult }
import ../main { run_on }

test "a call is no check unless it has the other arguments that its line shows" with scenarios {
  list = """
    check config.getboolean("ios", SWITCH)
    check getattr(settings, SWITCH)
    new_pay = True
    """

  app = """
    --- views.py
    if config.getboolean("android", "new_pay"):
        droid()
    if getattr(user, "new_pay", False):
        own()
    if config.getboolean('ios', "new_pay", fallback=False):
        apple()
    if getattr(conf.settings, "new_pay", False):
        tap()
    """

  stdout = """
    --- a/views.py
    +++ b/views.py
    @@ -2,7 +2,5 @@
         droid()
     if getattr(user, "new_pay", False):
         own()
    -if config.getboolean('ios', "new_pay", fallback=False):
    -    apple()
    -if getattr(conf.settings, "new_pay", False):
    -    tap()
    +apple()
    +tap()

    """

  stderr = """
    views.py:1: new_pay is named here, but not in a check
    views.py:3: new_pay is named here, but not in a check

    """

  expect run_on("list app", list, app) == CommandResult { stdout, stderr }
}

test "a string that's lifted doesn't become a docstring" with scenarios {
  app = """
    --- views.py
    def pay():
        if not is_enabled("holiday"):
            "Internal: ask billing first."
            charge()
    """

  stdout = """
    --- a/views.py
    +++ b/views.py
    @@ -1,4 +1,4 @@
     def pay():
    -    if not is_enabled("holiday"):
    -        "Internal: ask billing first."
    -        charge()
    +    pass
    +    "Internal: ask billing first."
    +    charge()

    """

  expect run_on("list app", "holiday = False\n", app) == CommandResult { stdout }
}

test "a string doesn't become a docstring when the code above it goes" with scenarios {
  app = """
    --- views.py
    class Page:
        if is_enabled("holiday"):
            snow = 1
        # An old note.
        "Not for the help page."

    def show():
        "Shows the page."
        if is_enabled("holiday"):
            banner()
        "Nor is this."
        return page()
    """

  stdout = """
    --- a/views.py
    +++ b/views.py
    @@ -1,12 +1,9 @@
     class Page:
    -    if is_enabled("holiday"):
    -        snow = 1
    +    pass
         # An old note.
         "Not for the help page."
    {" "}
     def show():
         "Shows the page."
    -    if is_enabled("holiday"):
    -        banner()
         "Nor is this."
         return page()

    """

  expect run_on("list app", "holiday = False\n", app) == CommandResult { stdout }
}
