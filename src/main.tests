// These tests run the real main on a simulated machine.
import server/scenarios { CommandResult, run_command, start_command, write_file }

fn with_app(scene: fn()) {
  files: [(Str, [u8]); 5] = [
    ("list", "on = True\n"),
    ("app/shop/cart.py", "import flags\nshow(flags.is_enabled('on'))\n"),
    ("app/broken.py", "this has no switch, and isn't Python\n"),
    ("app/.venv/lib.py", "is_enabled('on')\n"),
    ("app/notes.txt", "is_enabled('on')\n"),
  ]

  scenarios.run(main, autostart: false, files: files, scene)
}

const cart_patch = """
  --- a/shop/cart.py
  +++ b/shop/cart.py
  @@ -1,2 +1,2 @@
   import flags
  -show(flags.is_enabled('on'))
  +show(True)

  """

const cart_note = """
  shop/cart.py:1: flags is no longer used here, but may be needed for another reason
  shop/cart.py:2: this is now always True, and the code around it may be simpler

  """

test "the patch goes to standard output, and the decisions to standard error" with scenarios {
  with_app(() => {
    expect run_command("list app") == CommandResult { stdout: cart_patch, stderr: cart_note }
  })
}

test "a file that can't be parsed is named, and the others are still patched" with scenarios {
  with_app(() => {
    write_file("app/a.py", "x = 1\nprint 'on'\n")
    write_file("app/b.py", concat(["is_enabled('on') # ", [0xe9]]))
    result = run_command("list app")
    expect result.exit_code == 1 and result.stdout == cart_patch
    expect result.stderr.starts_with("a.py:2: skipped, as it isn't valid Python: ")
    expect result.stderr.ends_with("\nb.py: skipped, as it isn't UTF-8\n{cart_note}")
  })
}

test "a switch that no file names is reported" with scenarios {
  with_app(() => {
    write_file("list", "typo = False")
    expect run_command("list app") == CommandResult { stderr: "no file names the switch typo\n" }
  })
}

test "bad input stops the command before it prints a patch" with scenarios {
  with_app(() => {
    expect run_command("list x")
      == CommandResult { exit_code: 2, stderr: "retire: \"x\": no such file or folder\n" }

    expect run_command("list").exit_code == 2
    write_file("list", "on = True\non = False")
    expect run_command("list app") == CommandResult {
      exit_code: 2,
      stderr: "retire: list:2: this switch already has another value\n",
    }
  })
}

test "a patch that can't be written is an error" with scenarios {
  with_app(() => {
    process = start_command("list app")
    process.close_output()
    expect process.wait_for_exit(1m) == 3
  })
}

// Runs on an app that has just these files.
fn expect_run(list: Str, files: [(Str, Str)], expected: CommandResult) {
  listed: [(Str, [u8]); 1] = [("list", list)]
  scenarios.run(main, autostart: false, files: listed, () => {
    for (name, text) in files { write_file("app/{name}", text) }
    expect run_command("list app") == expected
  })
}

test "a check through another file's constant is reported at its own line" with scenarios {
  (value, imported, key) = each(
    ("NEW_CHECKOUT = \"new_checkout\"", "NEW_CHECKOUT", "NEW_CHECKOUT"),
    ("CHECKOUT = Switch(\"new_checkout\")", "CHECKOUT as NEW", "NEW"),
  )

  views = "from names import {imported}\n\nif is_enabled({key}):\n    pay()\n"
  stderr = """
    names.py:1: new_checkout is named here, but not in a check
    views.py:3: this may check new_checkout

    """

  expect_run(
    "new_checkout = True\n",
    [("names.py", "{value}\n"), ("views.py", views)],
    CommandResult { stderr },
  )
}

test "so is a check through a class's constant" with scenarios {
  views = """
    class Flags:
        CHECKOUT = "new_checkout"

    if is_enabled(Flags.CHECKOUT):
        pay()

    """

  stderr = """
    views.py:2: new_checkout is named here, but not in a check
    views.py:4: this may check new_checkout

    """

  expect_run("new_checkout = True\n", [("views.py", views)], CommandResult { stderr })
}

test "a constant that's set twice gets a decision for each switch" with scenarios {
  views = """
    KEY = "new_checkout"
    if beta():
        KEY = "beta_checkout"
    if is_enabled(KEY):
        pay()

    """

  stderr = """
    views.py:1: new_checkout is named here, but not in a check
    views.py:3: beta_checkout is named here, but not in a check
    views.py:4: this may check beta_checkout
    views.py:4: this may check new_checkout

    """

  expect_run("new_checkout = True\nbeta_checkout = False\n", [("views.py", views)], CommandResult {
    stderr,
  })
}

test "a parameter in capitals is no constant" with scenarios {
  stderr = """
    views.py:2: can't tell which switch this checks
    no file names the switch new_checkout

    """

  expect_run(
    "new_checkout = True\n",
    [("views.py", "def gate(NAME):\n    return is_enabled(NAME)\n")],
    CommandResult { stderr },
  )
}

const sessions = """
  class Session:
      @property
      def token(self):
          return self.refresh()

  """

test "a read of another file's property stays if the property makes a call" with scenarios {
  views = """
    def home(session):
        if session.token and is_enabled("holiday"):
            banner()
        return page()

    """

  stdout = """
    --- a/views.py
    +++ b/views.py
    @@ -1,4 +1,3 @@
     def home(session):
    -    if session.token and is_enabled("holiday"):
    -        banner()
    +    session.token
         return page()

    """

  expect_run("holiday = False\n", [("sessions.py", sessions), ("views.py", views)], CommandResult {
    stdout,
    stderr: "views.py:2: this is kept only in case it has side effects\n",
  })
}

test "so does one that reads such a property, while a harmless one goes" with scenarios {
  accounts = """
    class Account:
        @property
        def key(self):
            return self.session.token

        @property
        def title(self):
            return self.label

    """

  views = """
    def home(account):
        if account.title and is_enabled("holiday"):
            banner()
        if is_enabled("holiday", account.key):
            snow()
        return page()

    """

  stdout = """
    --- a/views.py
    +++ b/views.py
    @@ -1,6 +1,3 @@
     def home(account):
    -    if account.title and is_enabled("holiday"):
    -        banner()
    -    if is_enabled("holiday", account.key):
    -        snow()
    +    account.key
         return page()

    """

  expect_run(
    "holiday = False\n",
    [("accounts.py", accounts), ("sessions.py", sessions), ("views.py", views)],
    CommandResult { stdout, stderr: "views.py:4: this is kept only in case it has side effects\n" },
  )
}

test "a read through a descriptor stays, while one of a plain attribute goes" with scenarios {
  fields = """
    class Lazy:
        def __get__(self, row, kind):
            return query(row)

    class Fetch(Lazy):
        pass

    class Money:
        pass

    """

  models = """
    import fields

    class Order:
        customer = fields.Fetch()
        total = fields.Money()

    """

  views = """
    def home(order):
        if order.total and is_enabled("holiday"):
            snow()
        if order.customer and is_enabled("holiday"):
            banner()
        return page()

    """

  stdout = """
    --- a/views.py
    +++ b/views.py
    @@ -1,6 +1,3 @@
     def home(order):
    -    if order.total and is_enabled("holiday"):
    -        snow()
    -    if order.customer and is_enabled("holiday"):
    -        banner()
    +    order.customer
         return page()

    """

  expect_run(
    "holiday = False\n",
    [("fields.py", fields), ("models.py", models), ("views.py", views)],
    CommandResult { stdout, stderr: "views.py:4: this is kept only in case it has side effects\n" },
  )
}

test "a read of a cached property stays, though it makes no call" with scenarios {
  models = """
    from functools import cached_property

    class Cart:
        @cached_property
        def first_total(self):
            return self.total

    """

  views = """
    def add(cart):
        if cart.first_total and is_enabled("holiday"):
            banner()
        cart.total += 5
        return cart.first_total

    """

  stdout = """
    --- a/views.py
    +++ b/views.py
    @@ -1,5 +1,4 @@
     def add(cart):
    -    if cart.first_total and is_enabled("holiday"):
    -        banner()
    +    cart.first_total
         cart.total += 5
         return cart.first_total

    """

  expect_run("holiday = False\n", [("models.py", models), ("views.py", views)], CommandResult {
    stdout,
    stderr: "views.py:2: this is kept only in case it has side effects\n",
  })
}

test "a variable that may keep an object alive stays" with scenarios {
  jobs = """
    def export(rows, path):
        lock = Lock(path)
        size = rows.size
        old = ready() and is_enabled("holiday")
        if old:
            log(lock, size)
        write(rows, path)

    """

  stdout = """
    --- a/jobs.py
    +++ b/jobs.py
    @@ -1,7 +1,4 @@
     def export(rows, path):
         lock = Lock(path)
    -    size = rows.size
    -    old = ready() and is_enabled("holiday")
    -    if old:
    -        log(lock, size)
    +    ready()
         write(rows, path)

    """

  stderr = """
    jobs.py:2: this is kept only in case it has side effects
    jobs.py:4: this is kept only in case it has side effects

    """

  expect_run("holiday = False\n", [("jobs.py", jobs)], CommandResult { stdout, stderr })
}

test "so does a private one at the top of a file" with scenarios {
  jobs = """
    _watcher = Watcher()

    def run():
        if is_enabled("holiday"):
            log(_watcher)
        work()

    """

  stdout = """
    --- a/jobs.py
    +++ b/jobs.py
    @@ -1,6 +1,4 @@
     _watcher = Watcher()
    {" "}
     def run():
    -    if is_enabled("holiday"):
    -        log(_watcher)
         work()

    """

  expect_run("holiday = False\n", [("jobs.py", jobs)], CommandResult {
    stdout,
    stderr: "jobs.py:1: this is kept only in case it has side effects\n",
  })
}

test "a helper stays if another file looks its module's names up by data" with scenarios {
  routes = """
    import mail
    from store import shop as s

    def go(name):
        mail.send()
        return getattr(s, name)()

    """

  mail = """
    def _card():
        return 1
    def send():
        if is_enabled("holiday"):
            _card()
        return 2

    """

  shop = """
    def _old():
        return 1
    def pay():
        if is_enabled("holiday"):
            _old()
        return 2

    """

  stdout = """
    --- a/mail.py
    +++ b/mail.py
    @@ -1,6 +1,2 @@
    -def _card():
    -    return 1
     def send():
    -    if is_enabled("holiday"):
    -        _card()
         return 2
    --- a/store/shop.py
    +++ b/store/shop.py
    @@ -1,6 +1,4 @@
     def _old():
         return 1
     def pay():
    -    if is_enabled("holiday"):
    -        _old()
         return 2

    """

  stderr = """
    store/shop.py:1: _old is no longer used here, but may be needed for another reason

    """

  expect_run(
    "holiday = False\n",
    [("routes.py", routes), ("mail.py", mail), ("store/shop.py", shop)],
    CommandResult { stdout, stderr },
  )
}

test "a string that's lifted doesn't become a docstring" with scenarios {
  views = """
    def pay():
        if not is_enabled("holiday"):
            "Internal: ask billing first."
            charge()

    """

  stdout = """
    --- a/views.py
    +++ b/views.py
    @@ -1,4 +1,4 @@
     def pay():
    -    if not is_enabled("holiday"):
    -        "Internal: ask billing first."
    -        charge()
    +    pass
    +    "Internal: ask billing first."
    +    charge()

    """

  expect_run("holiday = False\n", [("views.py", views)], CommandResult { stdout })
}

test "nor does one when the code above it goes" with scenarios {
  views = """
    class Page:
        if is_enabled("holiday"):
            snow = 1
        # An old note.
        "Not for the help page."

    def show():
        "Shows the page."
        if is_enabled("holiday"):
            banner()
        "Nor is this."
        return page()

    """

  stdout = """
    --- a/views.py
    +++ b/views.py
    @@ -1,12 +1,9 @@
     class Page:
    -    if is_enabled("holiday"):
    -        snow = 1
    +    pass
         # An old note.
         "Not for the help page."
    {" "}
     def show():
         "Shows the page."
    -    if is_enabled("holiday"):
    -        banner()
         "Nor is this."
         return page()

    """

  expect_run("holiday = False\n", [("views.py", views)], CommandResult { stdout })
}

test "a check through a constant that's set to another is reported" with scenarios {
  names = """
    class Flags:
        HOLIDAY = "holiday"

    """

  seasons = """
    import names

    WINTER = names.Flags.HOLIDAY
    SEASON = WINTER

    """

  views = """
    from seasons import SEASON

    if is_enabled(SEASON):
        banner()

    """

  stderr = """
    names.py:2: holiday is named here, but not in a check
    views.py:3: this may check holiday

    """

  expect_run(
    "holiday = False\n",
    [("names.py", names), ("seasons.py", seasons), ("views.py", views)],
    CommandResult { stderr },
  )
}
