// These tests run the real main on a simulated machine.
import server/scenarios { CommandResult, run_command, start_command, write_file }
import ./whole/samples

// Plays a scene on a machine that has the file `list` and the folder `app`. In the folder's text, a
// line such as `--- shop.py` starts each file.
pub fn with_folder(list: Str, app: Str, scene: fn()) {
  scenarios.run(main, autostart: false, () => {
    write_file("list", list)
    for file in samples.files_of(app) { write_file("app/{file.name}", file.contents) }
    scene()
  })
}

// For a scene that's just one command.
pub fn run_on(command: Str, list: Str, app: Str) -> CommandResult {
  var result = CommandResult {}
  with_folder(list, app, () => { result = run_command(command) })
  result
}

pub const cart_app = """
  --- shop/cart.py
  import flags
  show(flags.is_enabled('on'))
  --- broken.py
  this has no switch, and isn't Python
  --- .venv/lib.py
  is_enabled('on')
  --- notes.txt
  is_enabled('on')
  """

const cart_patch = """
  --- a/shop/cart.py
  +++ b/shop/cart.py
  @@ -1,2 +1,2 @@
   import flags
  -show(flags.is_enabled('on'))
  +show(True)

  """

const cart_note = """
  shop/cart.py:1: flags is no longer used here, but may be needed for another reason
  shop/cart.py:2: this is now always True, and the code around it may be simpler

  """

test "the patch goes to standard output, and the decisions to standard error" with scenarios {
  expect run_on("list app", "on = True\n", cart_app)
    == CommandResult { stdout: cart_patch, stderr: cart_note }
}

test "a file that can't be parsed is named, and the others are still patched" with scenarios {
  with_folder("on = True\n", cart_app, () => {
    write_file("app/a.py", "x = 1\nprint 'on'\n")
    write_file("app/b.py", concat(["is_enabled('on') # ", [0xe9]]))
    result = run_command("list app")
    expect result.exit_code == 1 and result.stdout == cart_patch
    expect result.stderr.starts_with("a.py:2: skipped, as it isn't valid Python: ")
    expect result.stderr.ends_with("\nb.py: skipped, as it isn't UTF-8\n{cart_note}")
  })
}

test "a switch that no file names is reported" with scenarios {
  expect run_on("list app", "typo = False", cart_app)
    == CommandResult { stderr: "no file names the switch typo\n" }
}

test "bad input stops the command before it prints a patch" with scenarios {
  with_folder("on = True\n", cart_app, () => {
    expect run_command("list x")
      == CommandResult { exit_code: 2, stderr: "retire: \"x\": no such file or folder\n" }

    expect run_command("list").exit_code == 2
    write_file("list", "on = True\non = False")
    expect run_command("list app") == CommandResult {
      exit_code: 2,
      stderr: "retire: list:2: this switch already has another value\n",
    }
  })
}

test "a patch that can't be written is an error" with scenarios {
  with_folder("on = True\n", cart_app, () => {
    process = start_command("list app")
    process.close_output()
    expect process.wait_for_exit(1m) == 3
  })
}

test "a check through another file's constant is reported at its own line" with scenarios {
  (value, imported, key) = each(
    ("NEW_CHECKOUT = \"new_checkout\"", "NEW_CHECKOUT", "NEW_CHECKOUT"),
    ("CHECKOUT = Switch(\"new_checkout\")", "CHECKOUT as NEW", "NEW"),
  )

  app = """
    --- names.py
    {value}
    --- views.py
    from names import {imported}

    if is_enabled({key}):
        pay()
    """

  stderr = """
    names.py:1: new_checkout is named here, but not in a check
    views.py:3: this may check new_checkout

    """

  expect run_on("list app", "new_checkout = True\n", app) == CommandResult { stderr }
}

test "so is a check through a class's constant" with scenarios {
  app = """
    --- views.py
    class Flags:
        CHECKOUT = "new_checkout"

    if is_enabled(Flags.CHECKOUT):
        pay()
    """

  stderr = """
    views.py:2: new_checkout is named here, but not in a check
    views.py:4: this may check new_checkout

    """

  expect run_on("list app", "new_checkout = True\n", app) == CommandResult { stderr }
}

test "a constant that's set twice gets a decision for each switch" with scenarios {
  app = """
    --- views.py
    KEY = "new_checkout"
    if beta():
        KEY = "beta_checkout"
    if is_enabled(KEY):
        pay()
    """

  stderr = """
    views.py:1: new_checkout is named here, but not in a check
    views.py:3: beta_checkout is named here, but not in a check
    views.py:4: this may check beta_checkout
    views.py:4: this may check new_checkout

    """

  expect run_on("list app", "new_checkout = True\nbeta_checkout = False\n", app)
    == CommandResult { stderr }
}

test "a parameter in capitals is no constant" with scenarios {
  app = """
    --- views.py
    def gate(NAME):
        return is_enabled(NAME)
    """

  stderr = """
    views.py:2: can't tell which switch this checks
    no file names the switch new_checkout

    """

  expect run_on("list app", "new_checkout = True\n", app) == CommandResult { stderr }
}

test "a read of another file's property stays if the property makes a call" with scenarios {
  app = """
    --- sessions.py
    class Session:
        @property
        def token(self):
            return self.refresh()
    --- views.py
    def home(session):
        if session.token and is_enabled("holiday"):
            banner()
        return page()
    """

  stdout = """
    --- a/views.py
    +++ b/views.py
    @@ -1,4 +1,3 @@
     def home(session):
    -    if session.token and is_enabled("holiday"):
    -        banner()
    +    session.token
         return page()

    """

  stderr = "views.py:2: this is kept only in case it has side effects\n"
  expect run_on("list app", "holiday = False\n", app) == CommandResult { stdout, stderr }
}

test "so does one that reads such a property, while a harmless one goes" with scenarios {
  app = """
    --- accounts.py
    class Account:
        @property
        def key(self):
            return self.session.token

        @property
        def title(self):
            return self.label
    --- sessions.py
    class Session:
        @property
        def token(self):
            return self.refresh()
    --- views.py
    def home(account):
        if account.title and is_enabled("holiday"):
            banner()
        if is_enabled("holiday", account.key):
            snow()
        return page()
    """

  stdout = """
    --- a/views.py
    +++ b/views.py
    @@ -1,6 +1,3 @@
     def home(account):
    -    if account.title and is_enabled("holiday"):
    -        banner()
    -    if is_enabled("holiday", account.key):
    -        snow()
    +    account.key
         return page()

    """

  stderr = "views.py:4: this is kept only in case it has side effects\n"
  expect run_on("list app", "holiday = False\n", app) == CommandResult { stdout, stderr }
}

test "a read through a descriptor stays, while one of a plain attribute goes" with scenarios {
  app = """
    --- fields.py
    class Lazy:
        def __get__(self, row, kind):
            return query(row)

    class Fetch(Lazy):
        pass

    class Money:
        pass
    --- models.py
    import fields

    class Order:
        customer = fields.Fetch()
        total = fields.Money()
    --- views.py
    def home(order):
        if order.total and is_enabled("holiday"):
            snow()
        if order.customer and is_enabled("holiday"):
            banner()
        return page()
    """

  stdout = """
    --- a/views.py
    +++ b/views.py
    @@ -1,6 +1,3 @@
     def home(order):
    -    if order.total and is_enabled("holiday"):
    -        snow()
    -    if order.customer and is_enabled("holiday"):
    -        banner()
    +    order.customer
         return page()

    """

  stderr = "views.py:4: this is kept only in case it has side effects\n"
  expect run_on("list app", "holiday = False\n", app) == CommandResult { stdout, stderr }
}

test "a read of a cached property stays, though it makes no call" with scenarios {
  app = """
    --- models.py
    from functools import cached_property

    class Cart:
        @cached_property
        def first_total(self):
            return self.total
    --- views.py
    def add(cart):
        if cart.first_total and is_enabled("holiday"):
            banner()
        cart.total += 5
        return cart.first_total
    """

  stdout = """
    --- a/views.py
    +++ b/views.py
    @@ -1,5 +1,4 @@
     def add(cart):
    -    if cart.first_total and is_enabled("holiday"):
    -        banner()
    +    cart.first_total
         cart.total += 5
         return cart.first_total

    """

  stderr = "views.py:2: this is kept only in case it has side effects\n"
  expect run_on("list app", "holiday = False\n", app) == CommandResult { stdout, stderr }
}

test "a variable that may keep an object alive stays" with scenarios {
  app = """
    --- jobs.py
    def export(rows, path):
        lock = Lock(path)
        size = rows.size
        old = ready() and is_enabled("holiday")
        if old:
            log(lock, size)
        write(rows, path)
    """

  stdout = """
    --- a/jobs.py
    +++ b/jobs.py
    @@ -1,7 +1,4 @@
     def export(rows, path):
         lock = Lock(path)
    -    size = rows.size
    -    old = ready() and is_enabled("holiday")
    -    if old:
    -        log(lock, size)
    +    ready()
         write(rows, path)

    """

  stderr = """
    jobs.py:2: this is kept only in case it has side effects
    jobs.py:4: this is kept only in case it has side effects

    """

  expect run_on("list app", "holiday = False\n", app) == CommandResult { stdout, stderr }
}

test "so does a private one at the top of a file" with scenarios {
  app = """
    --- jobs.py
    _watcher = Watcher()

    def run():
        if is_enabled("holiday"):
            log(_watcher)
        work()
    """

  stdout = """
    --- a/jobs.py
    +++ b/jobs.py
    @@ -1,6 +1,4 @@
     _watcher = Watcher()
    {" "}
     def run():
    -    if is_enabled("holiday"):
    -        log(_watcher)
         work()

    """

  stderr = "jobs.py:1: this is kept only in case it has side effects\n"
  expect run_on("list app", "holiday = False\n", app) == CommandResult { stdout, stderr }
}

test "a helper stays if another file looks its module's names up by data" with scenarios {
  app = """
    --- routes.py
    import mail
    from store import shop as s

    def go(name):
        mail.send()
        return getattr(s, name)()
    --- mail.py
    def _card():
        return 1
    def send():
        if is_enabled("holiday"):
            _card()
        return 2
    --- store/shop.py
    def _old():
        return 1
    def pay():
        if is_enabled("holiday"):
            _old()
        return 2
    """

  stdout = """
    --- a/mail.py
    +++ b/mail.py
    @@ -1,6 +1,2 @@
    -def _card():
    -    return 1
     def send():
    -    if is_enabled("holiday"):
    -        _card()
         return 2
    --- a/store/shop.py
    +++ b/store/shop.py
    @@ -1,6 +1,4 @@
     def _old():
         return 1
     def pay():
    -    if is_enabled("holiday"):
    -        _old()
         return 2

    """

  stderr = "store/shop.py:1: _old is no longer used here, but may be needed for another reason\n"
  expect run_on("list app", "holiday = False\n", app) == CommandResult { stdout, stderr }
}

test "a string that's lifted doesn't become a docstring" with scenarios {
  app = """
    --- views.py
    def pay():
        if not is_enabled("holiday"):
            "Internal: ask billing first."
            charge()
    """

  stdout = """
    --- a/views.py
    +++ b/views.py
    @@ -1,4 +1,4 @@
     def pay():
    -    if not is_enabled("holiday"):
    -        "Internal: ask billing first."
    -        charge()
    +    pass
    +    "Internal: ask billing first."
    +    charge()

    """

  expect run_on("list app", "holiday = False\n", app) == CommandResult { stdout }
}

test "nor does one when the code above it goes" with scenarios {
  app = """
    --- views.py
    class Page:
        if is_enabled("holiday"):
            snow = 1
        # An old note.
        "Not for the help page."

    def show():
        "Shows the page."
        if is_enabled("holiday"):
            banner()
        "Nor is this."
        return page()
    """

  stdout = """
    --- a/views.py
    +++ b/views.py
    @@ -1,12 +1,9 @@
     class Page:
    -    if is_enabled("holiday"):
    -        snow = 1
    +    pass
         # An old note.
         "Not for the help page."
    {" "}
     def show():
         "Shows the page."
    -    if is_enabled("holiday"):
    -        banner()
         "Nor is this."
         return page()

    """

  expect run_on("list app", "holiday = False\n", app) == CommandResult { stdout }
}

test "a check through a constant that's set to another is reported" with scenarios {
  app = """
    --- names.py
    class Flags:
        HOLIDAY = "holiday"
    --- seasons.py
    import names

    WINTER = names.Flags.HOLIDAY
    SEASON = WINTER
    --- views.py
    from seasons import SEASON

    if is_enabled(SEASON):
        banner()
    """

  stderr = """
    names.py:2: holiday is named here, but not in a check
    views.py:3: this may check holiday

    """

  expect run_on("list app", "holiday = False\n", app) == CommandResult { stderr }
}

test "a constant is followed and removed" with scenarios {
  app = """
    --- names.py
    DARK = "dark"
    NEW_CHECKOUT = "new_checkout"
    VOICE = "voice"
    --- views.py
    from names import DARK, NEW_CHECKOUT as NEW

    def pay():
        if is_enabled(NEW):
            tap()
        return is_enabled(DARK)
    """

  stdout = """
    --- a/names.py
    +++ b/names.py
    @@ -1,3 +1,2 @@
     DARK = "dark"
    -NEW_CHECKOUT = "new_checkout"
     VOICE = "voice"
    --- a/views.py
    +++ b/views.py
    @@ -1,6 +1,5 @@
    -from names import DARK, NEW_CHECKOUT as NEW
    +from names import DARK
    {" "}
     def pay():
    -    if is_enabled(NEW):
    -        tap()
    +    tap()
         return is_enabled(DARK)

    """

  stderr = "names.py:2: NEW_CHECKOUT was removed, as nothing in the folder uses it now\n"
  expect run_on("--whole list app", "new_checkout = True\n", app)
    == CommandResult { stdout, stderr }
}

test "an enum's members are followed, and stay" with scenarios {
  app = """
    --- shop/__init__.py
    --- shop/names.py
    import enum

    class Flag(str, enum.Enum):
        CHECKOUT = "new_checkout"
        SNOW = "holiday"
    --- shop/views.py
    import json
    from vendor import flags
    from .names import Flag

    def pay(cart):
        if flags.is_enabled(Flag.SNOW):
            snow()
        if flags.is_enabled(Flag.CHECKOUT.value):
            tap()
        return json.dumps(cart)
    """

  stdout = """
    --- a/shop/views.py
    +++ b/shop/views.py
    @@ -1,10 +1,5 @@
     import json
    -from vendor import flags
    -from .names import Flag
    {" "}
     def pay(cart):
    -    if flags.is_enabled(Flag.SNOW):
    -        snow()
    -    if flags.is_enabled(Flag.CHECKOUT.value):
    -        tap()
    +    tap()
         return json.dumps(cart)

    """

  stderr = """
    shop/names.py:4: new_checkout is named here, but not in a check
    shop/names.py:5: holiday is named here, but not in a check

    """

  expect run_on("--whole list app", "new_checkout = True\nholiday = False\n", app)
    == CommandResult { stdout, stderr }
}

test "a wrapper is followed, and all that only the dead branch used goes" with scenarios {
  app = """
    --- gates.py
    def use_new(user):
        return is_enabled("new_checkout", user)
    def use_dark(user):
        return is_enabled("dark", user)
    --- legacy.py
    import os
    import json
    def _encode(cart):
        return json.dumps(cart)
    def charge_v1(cart):
        return send(_encode(cart))
    def refund(cart):
        return undo(cart)
    --- views.py
    import payments
    import legacy
    from gates import use_new

    def pay(cart):
        if not use_new(load_user()):
            return legacy.charge_v1(cart)
        return payments.charge(cart)
    """

  stdout = """
    --- a/gates.py
    +++ b/gates.py
    @@ -1,4 +1,2 @@
    -def use_new(user):
    -    return is_enabled("new_checkout", user)
     def use_dark(user):
         return is_enabled("dark", user)
    --- a/legacy.py
    +++ b/legacy.py
    @@ -1,8 +1,3 @@
     import os
    -import json
    -def _encode(cart):
    -    return json.dumps(cart)
    -def charge_v1(cart):
    -    return send(_encode(cart))
     def refund(cart):
         return undo(cart)
    --- a/views.py
    +++ b/views.py
    @@ -1,8 +1,5 @@
     import payments
    -import legacy
    -from gates import use_new
    {" "}
     def pay(cart):
    -    if not use_new(load_user()):
    -        return legacy.charge_v1(cart)
    +    load_user()
         return payments.charge(cart)

    """

  stderr = """
    gates.py:1: use_new was removed, as nothing in the folder uses it now
    legacy.py:5: charge_v1 was removed, as nothing in the folder uses it now
    views.py:6: this is kept only in case it has side effects

    """

  expect run_on("--whole list app", "new_checkout = True\n", app)
    == CommandResult { stdout, stderr }
}

test "an import that loads a busy module stays" with scenarios {
  app = """
    --- client.py
    connect()
    --- gates.py
    import client

    def use_new(user):
        return is_enabled("new_checkout", user)
    --- views.py
    from gates import use_new

    def pay(user):
        if use_new(user):
            tap(user)
    """

  stdout = """
    --- a/gates.py
    +++ b/gates.py
    @@ -1,4 +1,4 @@
     import client
    {" "}
     def use_new(user):
    -    return is_enabled("new_checkout", user)
    +    return True
    --- a/views.py
    +++ b/views.py
    @@ -1,5 +1,4 @@
     from gates import use_new
    {" "}
     def pay(user):
    -    if use_new(user):
    -        tap(user)
    +    tap(user)

    """

  stderr = """
    gates.py:3: user is no longer used here, but may be needed for another reason
    gates.py:4: this is now always True, and the code around it may be simpler
    views.py:1: this is kept only in case it has side effects

    """

  expect run_on("--whole list app", "new_checkout = True\n", app)
    == CommandResult { stdout, stderr }
}

test "a constant that another file sets is reported" with scenarios {
  app = """
    --- beta.py
    import trial

    trial.KEY = "dark"
    --- live.py
    KEY = "dark"
    --- trial.py
    KEY = "new_checkout"
    --- views.py
    import live
    import trial

    def pay():
        if is_enabled(live.KEY):
            dim()
        if is_enabled(trial.KEY):
            tap()
    """

  stderr = """
    trial.py:1: new_checkout is named here, but not in a check
    views.py:5: this may check new_checkout
    views.py:7: this may check new_checkout

    """

  expect run_on("--whole list app", "new_checkout = True\n", app) == CommandResult { stderr }
}

test "a wrapper that a test mocks stays" with scenarios {
  app = """
    --- gates.py
    def use_new(user):
        return is_enabled("new_checkout", user)
    --- test_pay.py
    def test_old(mocker):
        mocker.patch("gates.use_new", return_value=False)
    --- views.py
    import gates

    def pay(user):
        if gates.use_new(user):
            tap(user)
    """

  stdout = """
    --- a/gates.py
    +++ b/gates.py
    @@ -1,2 +1,2 @@
     def use_new(user):
    -    return is_enabled("new_checkout", user)
    +    return True

    """

  stderr = """
    gates.py:1: user is no longer used here, but may be needed for another reason
    gates.py:2: this is now always True, and the code around it may be simpler

    """

  expect run_on("--whole list app", "new_checkout = True\n", app)
    == CommandResult { stdout, stderr }
}

test "a file that can't be parsed keeps the names that it has" with scenarios {
  app = """
    --- cron.py
    import legacy
    print legacy.charge_v1(1)
    --- legacy.py
    def charge_v1(cart):
        return send(cart)
    def receipt_v1(cart):
        return show(cart)
    --- views.py
    import payments
    from legacy import charge_v1, receipt_v1

    def pay(cart):
        if not is_enabled("new_checkout"):
            return receipt_v1(charge_v1(cart))
        return payments.charge(cart)
    """

  stdout = """
    --- a/legacy.py
    +++ b/legacy.py
    @@ -1,4 +1,2 @@
     def charge_v1(cart):
         return send(cart)
    -def receipt_v1(cart):
    -    return show(cart)
    --- a/views.py
    +++ b/views.py
    @@ -1,7 +1,4 @@
     import payments
    -from legacy import charge_v1, receipt_v1
    {" "}
     def pay(cart):
    -    if not is_enabled("new_checkout"):
    -        return receipt_v1(charge_v1(cart))
         return payments.charge(cart)

    """

  stderr = """
    cron.py:2: skipped, as it isn't valid Python: Missing parentheses in call to 'print'. Did you mean print(...)?
    legacy.py:3: receipt_v1 was removed, as nothing in the folder uses it now

    """

  expect run_on("--whole list app", "new_checkout = True\n", app)
    == CommandResult { exit_code: 1, stdout, stderr }
}

test "a constant that chooses is reported without the option" with scenarios {
  app = """
    --- names.py
    NEW = "new_checkout"
    OLD = "dark"
    KEY = NEW if beta() else OLD
    --- views.py
    from names import KEY, NEW

    if is_enabled(KEY):
        tap()
    if is_enabled(NEW):
        pay()
    """

  stderr = """
    names.py:1: new_checkout is named here, but not in a check
    views.py:3: this may check new_checkout
    views.py:5: this may check new_checkout

    """

  expect run_on("list app", "new_checkout = True\n", app) == CommandResult { stderr }
}

const two_switches = "new_checkout = True\nprofiling = False\n"

test "a setting that a file reads through a library stays" with scenarios {
  app = """
    --- shop/__init__.py
    --- shop/old.py
    from shop.settings import OLD_URL, TIMEOUT

    def pay():
        if not is_enabled("new_checkout"):
            return post(OLD_URL, TIMEOUT)
        return tap()
    --- shop/settings.py
    TIMEOUT = 3
    OLD_URL = "https://old"
    --- shop/views.py
    from django.conf import settings

    def fetch():
        return get(settings.TIMEOUT)
    """

  stdout = """
    --- a/shop/old.py
    +++ b/shop/old.py
    @@ -1,6 +1,2 @@
    -from shop.settings import OLD_URL, TIMEOUT
    -
     def pay():
    -    if not is_enabled("new_checkout"):
    -        return post(OLD_URL, TIMEOUT)
         return tap()
    --- a/shop/settings.py
    +++ b/shop/settings.py
    @@ -1,2 +1 @@
     TIMEOUT = 3
    -OLD_URL = "https://old"

    """

  stderr = """
    shop/settings.py:2: OLD_URL was removed, as nothing in the folder uses it now
    no file names the switch profiling

    """

  expect run_on("--whole list app", two_switches, app) == CommandResult { stdout, stderr }
}

test "such a setting is still followed" with scenarios {
  app = """
    --- shop/__init__.py
    --- shop/pay.py
    from shop.settings import ONE_TAP

    def pay():
        if ONE_TAP:
            tap()
    --- shop/settings.py
    ONE_TAP = is_enabled("new_checkout")
    --- shop/views.py
    from django.conf import settings

    def fetch():
        return get(settings.ONE_TAP)
    """

  stdout = """
    --- a/shop/pay.py
    +++ b/shop/pay.py
    @@ -1,5 +1,2 @@
    -from shop.settings import ONE_TAP
    -
     def pay():
    -    if ONE_TAP:
    -        tap()
    +    tap()
    --- a/shop/settings.py
    +++ b/shop/settings.py
    @@ -1 +1 @@
    -ONE_TAP = is_enabled("new_checkout")
    +ONE_TAP = True

    """

  stderr = """
    shop/settings.py:1: this is now always True, and the code around it may be simpler
    no file names the switch profiling

    """

  expect run_on("--whole list app", two_switches, app) == CommandResult { stdout, stderr }
}

test "a module that a string names keeps its settings" with scenarios {
  app = """
    --- manage.py
    import os

    os.environ.setdefault("DJANGO_SETTINGS_MODULE", "shop.settings")
    --- shop/__init__.py
    --- shop/settings.py
    MIDDLEWARE = ["vendor.csrf"]
    if is_enabled("profiling"):
        MIDDLEWARE += ["vendor.profile"]
    """

  stdout = """
    --- a/shop/settings.py
    +++ b/shop/settings.py
    @@ -1,3 +1 @@
     MIDDLEWARE = ["vendor.csrf"]
    -if is_enabled("profiling"):
    -    MIDDLEWARE += ["vendor.profile"]

    """

  stderr = """
    shop/settings.py:1: MIDDLEWARE is no longer used here, but may be needed for another reason
    no file names the switch new_checkout

    """

  expect run_on("--whole list app", two_switches, app) == CommandResult { stdout, stderr }
}

test "it keeps those that it imports by `*` too, but no private one" with scenarios {
  app = """
    --- manage.py
    import os

    os.environ.setdefault("DJANGO_SETTINGS_MODULE", "shop.settings.dev")
    --- shop/__init__.py
    --- shop/settings/__init__.py
    --- shop/settings/base.py
    INSTALLED_APPS = ["vendor.auth"]
    --- shop/settings/dev.py
    from .base import *
    _TOOLS = ["vendor.profile"]
    DEBUG = True
    if is_enabled("profiling"):
        INSTALLED_APPS.extend(_TOOLS)
    """

  stdout = """
    --- a/shop/settings/dev.py
    +++ b/shop/settings/dev.py
    @@ -1,5 +1,2 @@
     from .base import *
    -_TOOLS = ["vendor.profile"]
     DEBUG = True
    -if is_enabled("profiling"):
    -    INSTALLED_APPS.extend(_TOOLS)

    """

  stderr = "no file names the switch new_checkout\n"
  expect run_on("--whole list app", two_switches, app) == CommandResult { stdout, stderr }
}

test "a module that it imports whole still loses its old code" with scenarios {
  app = """
    --- manage.py
    import os

    os.environ.setdefault("DJANGO_SETTINGS_MODULE", "shop.settings")
    --- shop/__init__.py
    --- shop/settings.py
    INSTALLED_APPS = ["shop"]
    ROOT_URLCONF = "shop.urls"
    --- shop/urls.py
    from . import views

    urlpatterns = [views.pay]
    if not is_enabled("new_checkout"):
        urlpatterns.append(views.pay_v1)
    --- shop/views.py
    def pay_v1(request):
        return swipe(request)
    def pay(request):
        return tap(request)
    """

  stdout = """
    --- a/shop/urls.py
    +++ b/shop/urls.py
    @@ -1,5 +1,3 @@
     from . import views
    {" "}
     urlpatterns = [views.pay]
    -if not is_enabled("new_checkout"):
    -    urlpatterns.append(views.pay_v1)
    --- a/shop/views.py
    +++ b/shop/views.py
    @@ -1,4 +1,2 @@
    -def pay_v1(request):
    -    return swipe(request)
     def pay(request):
         return tap(request)

    """

  stderr = """
    shop/urls.py:3: urlpatterns is no longer used here, but may be needed for another reason
    shop/views.py:1: pay_v1 was removed, as nothing in the folder uses it now
    no file names the switch profiling

    """

  expect run_on("--whole list app", two_switches, app) == CommandResult { stdout, stderr }
}

test "a switch's name, and a read in a dead branch, keep nothing" with scenarios {
  app = """
    --- names.py
    class Flag:
        SLOW = "profiling"
        NOTE = "profiling is over"
    --- profiling.py
    RATE = 5
    DEPTH = 2
    --- views.py
    import profiling
    from django.conf import settings

    def pay():
        if is_enabled("profiling"):
            sample(profiling.RATE, settings.RATE)
        return tap()
    """

  stdout = """
    --- a/profiling.py
    +++ b/profiling.py
    @@ -1,2 +1 @@
    -RATE = 5
     DEPTH = 2
    --- a/views.py
    +++ b/views.py
    @@ -1,7 +1,2 @@
    -import profiling
    -from django.conf import settings
    -
     def pay():
    -    if is_enabled("profiling"):
    -        sample(profiling.RATE, settings.RATE)
         return tap()

    """

  stderr = """
    names.py:2: profiling is named here, but not in a check
    names.py:3: profiling is named here, but not in a check
    profiling.py:1: RATE was removed, as nothing in the folder uses it now
    no file names the switch new_checkout

    """

  expect run_on("--whole list app", two_switches, app) == CommandResult { stdout, stderr }
}

test "a lookup that shields every module is reported" with scenarios {
  app = """
    --- gates.py
    def use_new():
        return is_enabled("new_checkout")
    --- plugins.py
    from importlib import import_module

    def load(a, b):
        return getattr(import_module(a), b)
    --- views.py
    from gates import use_new

    def pay():
        if use_new():
            tap()
    """

  stdout = """
    --- a/gates.py
    +++ b/gates.py
    @@ -1,2 +1,2 @@
     def use_new():
    -    return is_enabled("new_checkout")
    +    return True

    """

  stderr = """
    gates.py:2: this is now always True, and the code around it may be simpler
    plugins.py:4: this may look up any name, so --whole shields every module
    no file names the switch profiling

    """

  expect run_on("--whole list app", two_switches, app) == CommandResult { stdout, stderr }
}

test "--only matches whole names from the top of the folder" with scenarios {
  app = """
    --- pay.py
    def run():
        if is_enabled("new_checkout"):
            return tap()
        return swipe()
    --- pay/cards/views.py
    def run():
        if is_enabled("new_checkout"):
            return tap()
        return swipe()
    --- pay/views.py
    def run():
        if is_enabled("new_checkout"):
            return tap()
        return swipe()
    --- payroll/views.py
    def run():
        if is_enabled("new_checkout"):
            return tap()
        return swipe()
    --- tests/pay/views.py
    def run():
        if is_enabled("new_checkout"):
            return tap()
        return swipe()
    """

  stdout = """
    --- a/pay/cards/views.py
    +++ b/pay/cards/views.py
    @@ -1,4 +1,2 @@
     def run():
    -    if is_enabled("new_checkout"):
    -        return tap()
    -    return swipe()
    +    return tap()
    --- a/pay/views.py
    +++ b/pay/views.py
    @@ -1,4 +1,2 @@
     def run():
    -    if is_enabled("new_checkout"):
    -        return tap()
    -    return swipe()
    +    return tap()

    """

  stderr = """
    pay.py:2: new_checkout is still checked here, outside --only
    payroll/views.py:2: new_checkout is still checked here, outside --only
    tests/pay/views.py:2: new_checkout is still checked here, outside --only

    """

  expect run_on("--only pay list app", "new_checkout = True", app)
    == CommandResult { stdout, stderr }
}

test "--only may be repeated, and its paths may overlap" with scenarios {
  app = """
    --- pay/views.py
    def _old():
        return swipe()
    def run():
        if is_enabled("new_checkout"):
            return tap()
        return _old()
    --- tests/test_pay.py
    def run():
        if is_enabled("new_checkout"):
            return tap()
        return swipe()
    --- tests/test_search.py
    def run():
        if is_enabled("new_checkout"):
            return tap()
        return swipe()
    """

  stdout = """
    --- a/pay/views.py
    +++ b/pay/views.py
    @@ -1,6 +1,2 @@
    -def _old():
    -    return swipe()
     def run():
    -    if is_enabled("new_checkout"):
    -        return tap()
    -    return _old()
    +    return tap()
    --- a/tests/test_pay.py
    +++ b/tests/test_pay.py
    @@ -1,4 +1,2 @@
     def run():
    -    if is_enabled("new_checkout"):
    -        return tap()
    -    return swipe()
    +    return tap()

    """

  stderr = "tests/test_search.py:2: new_checkout is still checked here, outside --only\n"
  expect run_on(
    "--only ./pay/ --only tests/test_pay.py --only pay/views.py list app",
    "new_checkout = True",
    app,
  ) == CommandResult { stdout, stderr }
}

test "a constant is followed into the covered files, and its other checks are reported"
    with scenarios {
  app = """
    --- names.py
    NEW = "new_checkout"
    --- pay/__init__.py
    --- pay/legacy.py
    def charge_v1():
        return swipe()
    def refund():
        return undo()
    --- pay/views.py
    from names import NEW
    from .legacy import charge_v1

    def run():
        if is_enabled(NEW):
            return tap()
        return charge_v1()
    --- search.py
    from names import NEW

    def find():
        if is_enabled(NEW):
            offer()
    """

  stdout = """
    --- a/pay/legacy.py
    +++ b/pay/legacy.py
    @@ -1,4 +1,2 @@
    -def charge_v1():
    -    return swipe()
     def refund():
         return undo()
    --- a/pay/views.py
    +++ b/pay/views.py
    @@ -1,7 +1,2 @@
    -from names import NEW
    -from .legacy import charge_v1
    -
     def run():
    -    if is_enabled(NEW):
    -        return tap()
    -    return charge_v1()
    +    return tap()

    """

  stderr = """
    names.py:1: new_checkout is named here, but not in a check
    pay/legacy.py:1: charge_v1 was removed, as nothing in the folder uses it now
    search.py:4: new_checkout is still checked here, outside --only

    """

  expect run_on("--whole --only pay list app", "new_checkout = True", app)
    == CommandResult { stdout, stderr }
}

test "a mention outside --only is reported as usual" with scenarios {
  app = """
    --- pay/views.py
    def run():
        return tap()
    --- search.py
    def run():
        if is_enabled("new_checkout"):
            return tap()
        return swipe()
    track("new_checkout")
    """

  stderr = """
    search.py:2: new_checkout is still checked here, outside --only
    search.py:5: new_checkout is named here, but not in a check

    """

  expect run_on("--only pay list app", "new_checkout = True", app) == CommandResult { stderr }
}

test "a file that can't be parsed is skipped even outside --only" with scenarios {
  app = """
    --- pay/views.py
    def run():
        if is_enabled("new_checkout"):
            return tap()
        return swipe()
    --- search.py
    if is_enabled("new_checkout")
        offer()
    """

  stdout = """
    --- a/pay/views.py
    +++ b/pay/views.py
    @@ -1,4 +1,2 @@
     def run():
    -    if is_enabled("new_checkout"):
    -        return tap()
    -    return swipe()
    +    return tap()

    """

  stderr = "search.py:1: skipped, as it isn't valid Python: expected ':'\n"
  expect run_on("--only pay list app", "new_checkout = True", app)
    == CommandResult { exit_code: 1, stdout, stderr }
}

test "a path that covers no file stops the command" with scenarios {
  app = """
    --- pay/views.py
    def run():
        if is_enabled("new_checkout"):
            return tap()
        return swipe()
    --- search/views.py
    def run():
        if is_enabled("new_checkout"):
            return tap()
        return swipe()
    """

  stderr = "retire: serach covers no Python file\n"
  expect run_on("--only pay --only serach list app", "new_checkout = True", app)
    == CommandResult { exit_code: 2, stderr }
}

test "so does one that only covers files that aren't read, and each is named as it was typed"
    with scenarios {
  stderr = "retire: ./.venv/ covers no Python file\nretire: notes.txt covers no Python file\n"
  expect run_on("--only ./.venv/ --only shop --only notes.txt list app", "on = True\n", cart_app)
    == CommandResult { exit_code: 2, stderr }
}

test "paths that cover every file make no difference" with scenarios {
  (options, paths) = (each("list app", "--whole list app"), each(".", "shop --only broken.py"))
  with_folder("on = True\n", cart_app, () => {
    write_file("app/broken.py", "print 'on'\n")
    expect run_command("--only {paths} {options}") == run_command(options)
  })
}

test "a wrapper is followed from outside --only, and stays" with scenarios {
  app = """
    --- gates.py
    def use_new(user):
        return is_enabled("new_checkout", user)
    --- pay/views.py
    from gates import use_new

    def run(user):
        if use_new(user):
            return tap(user)
        return swipe(user)
    """

  stdout = """
    --- a/pay/views.py
    +++ b/pay/views.py
    @@ -1,6 +1,2 @@
    -from gates import use_new
    -
     def run(user):
    -    if use_new(user):
    -        return tap(user)
    -    return swipe(user)
    +    return tap(user)

    """

  stderr = """
    gates.py:1: use_new is left behind here, outside --only
    gates.py:2: new_checkout is still checked here, outside --only

    """

  expect run_on("--whole --only pay list app", "new_checkout = True", app)
    == CommandResult { stdout, stderr }
}

test "a call is no check unless it has the other arguments that its line shows" with scenarios {
  list = """
    check config.getboolean("ios", SWITCH)
    check getattr(settings, SWITCH)
    new_pay = True
    """

  app = """
    --- views.py
    if config.getboolean("android", "new_pay"):
        droid()
    if getattr(user, "new_pay", False):
        own()
    if config.getboolean('ios', "new_pay", fallback=False):
        apple()
    if getattr(conf.settings, "new_pay", False):
        tap()
    """

  stdout = """
    --- a/views.py
    +++ b/views.py
    @@ -2,7 +2,5 @@
         droid()
     if getattr(user, "new_pay", False):
         own()
    -if config.getboolean('ios', "new_pay", fallback=False):
    -    apple()
    -if getattr(conf.settings, "new_pay", False):
    -    tap()
    +apple()
    +tap()

    """

  stderr = """
    views.py:1: new_pay is named here, but not in a check
    views.py:3: new_pay is named here, but not in a check

    """

  expect run_on("list app", list, app) == CommandResult { stdout, stderr }
}

test "a read of a property that has an index is kept" with scenarios {
  app = """
    --- cart.py
    class Cart:
        @property
        def gifts(self):
            return self.lines["gift"]
    --- views.py
    def pay(cart):
        if cart.gifts and not is_enabled("new_pay"):
            wrap()
        return tap(cart)
    """

  stdout = """
    --- a/views.py
    +++ b/views.py
    @@ -1,4 +1,3 @@
     def pay(cart):
    -    if cart.gifts and not is_enabled("new_pay"):
    -        wrap()
    +    cart.gifts
         return tap(cart)

    """

  stderr = "views.py:2: this is kept only in case it has side effects\n"
  expect run_on("list app", "new_pay = True", app) == CommandResult { stdout, stderr }
}

test "a type comment keeps its import, and a copyright notice outlasts one" with scenarios {
  app = """
    --- kinds.py
    Cart = dict
    --- pay.py
    #!/usr/bin/env python3

    # Copyright 2026 Shop.
    import json

    def pay(cart):
        if not is_enabled("new_pay"):
            return json.dumps(cart)
        return tap(cart)
    --- views.py
    from kinds import Cart

    def show(cart):
        # type: (Cart) -> str
        if not is_enabled("new_pay"):
            return page(Cart(cart))
        return page(cart)
    """

  stdout = """
    --- a/pay.py
    +++ b/pay.py
    @@ -1,9 +1,6 @@
     #!/usr/bin/env python3
    {" "}
     # Copyright 2026 Shop.
    -import json
    {" "}
     def pay(cart):
    -    if not is_enabled("new_pay"):
    -        return json.dumps(cart)
         return tap(cart)
    --- a/views.py
    +++ b/views.py
    @@ -2,6 +2,4 @@
    {" "}
     def show(cart):
         # type: (Cart) -> str
    -    if not is_enabled("new_pay"):
    -        return page(Cart(cart))
         return page(cart)

    """

  expect run_on("--whole list app", "new_pay = True", app) == CommandResult { stdout }
}

test "a private helper stays for a file that names its module in a string" with scenarios {
  app = """
    --- shop.py
    def _old():
        return swipe()
    def _fee():
        return rate()
    def _tax():
        return vat()
    def pay():
        if not is_enabled("new_pay"):
            return _old() + _fee() + _tax()
        return tap()
    --- test_fee.py
    import pytest

    def test_fee():
        assert pytest.importorskip("shop")._fee()
    --- test_old.py
    from unittest import mock

    def test_old():
        with mock.patch.multiple("shop", _old=mock.DEFAULT):
            run()
    """

  stdout = """
    --- a/shop.py
    +++ b/shop.py
    @@ -2,9 +2,5 @@
         return swipe()
     def _fee():
         return rate()
    -def _tax():
    -    return vat()
     def pay():
    -    if not is_enabled("new_pay"):
    -        return _old() + _fee() + _tax()
         return tap()

    """

  stderr = """
    shop.py:1: _old is no longer used here, but may be needed for another reason
    shop.py:3: _fee is no longer used here, but may be needed for another reason

    """

  expect run_on("--whole list app", "new_pay = True", app) == CommandResult { stdout, stderr }
}

test "a constant isn't taken for the switch of its name if it's set to another" with scenarios {
  list = """
    new_pay = True
    NEW_PAY = True
    SNOW = True
    SNOW_V2 = False
    ONE_TAP = True
    """

  app = """
    --- keys.py
    class Flags:
        ONE_TAP = "new_pay"
    --- views.py
    from keys import Flags
    NEW_PAY = "NEW_PAY_V2"
    SNOW = "SNOW_V2"
    if is_enabled(NEW_PAY):
        pay_v2()
    if is_enabled(SNOW):
        snow()
    if is_enabled(Flags.ONE_TAP):
        tap()
    """

  stdout = """
    --- a/views.py
    +++ b/views.py
    @@ -3,7 +3,4 @@
     SNOW = "SNOW_V2"
     if is_enabled(NEW_PAY):
         pay_v2()
    -if is_enabled(SNOW):
    -    snow()
    -if is_enabled(Flags.ONE_TAP):
    -    tap()
    +tap()

    """

  stderr = """
    keys.py:2: ONE_TAP is named here, but not in a check
    keys.py:2: new_pay is named here, but not in a check
    views.py:1: Flags is no longer used here, but may be needed for another reason
    views.py:2: NEW_PAY is named here, but not in a check
    views.py:3: SNOW is named here, but not in a check
    views.py:3: SNOW is no longer used here, but may be needed for another reason
    views.py:3: SNOW_V2 is named here, but not in a check
    views.py:4: this may check NEW_PAY

    """

  expect run_on("list app", list, app) == CommandResult { stdout, stderr }
}

test "a file's own constant isn't followed if another file sets it again" with scenarios {
  app = """
    --- beta.py
    import shop
    shop.GATE = "pay_v3"
    --- local_settings.py
    KEY = "pay_v3"
    --- shop.py
    GATE = "new_pay"
    def pay():
        if is_enabled(GATE):
            tap()
    --- views.py
    KEY = "new_pay"
    from local_settings import *
    LATER = "new_pay"
    if is_enabled(KEY):
        offer()
    if is_enabled(LATER):
        tap()
    """

  stdout = """
    --- a/views.py
    +++ b/views.py
    @@ -3,5 +3,4 @@
     LATER = "new_pay"
     if is_enabled(KEY):
         offer()
    -if is_enabled(LATER):
    -    tap()
    +tap()

    """

  stderr = """
    shop.py:1: new_pay is named here, but not in a check
    shop.py:3: this may check new_pay
    views.py:1: new_pay is named here, but not in a check
    views.py:3: LATER is no longer used here, but may be needed for another reason
    views.py:3: new_pay is named here, but not in a check
    views.py:4: this may check new_pay

    """

  expect run_on("list app", "new_pay = True", app) == CommandResult { stdout, stderr }
}

test "a later `*` by the folder's own name isn't from outside it" with scenarios {
  (package, is_retired) = each(("app", true), ("vendor", false))
  with_folder("on = True\n", cart_app, () => {
    write_file(
      "app/pay.py",
      "KEY = 'on'\nfrom {package}.shop.cart import *\nshow(is_enabled(KEY))\n",
    )
    expect run_command("list app").stdout.contains("pay.py") == is_retired
  })
}

test "a read that may come too early in a cycle of imports is kept" with scenarios {
  app = """
    --- names.py
    try:
        import views
    except AttributeError:
        print("early")
    LIMIT = 1
    def live():
        return 2
    --- views.py
    import names
    _old = names.LIMIT
    from names import live
    def pay():
        if not is_enabled("new_pay"):
            return _old
        return live()
    """

  stdout = """
    --- a/views.py
    +++ b/views.py
    @@ -2,6 +2,4 @@
     _old = names.LIMIT
     from names import live
     def pay():
    -    if not is_enabled("new_pay"):
    -        return _old
         return live()

    """

  stderr = "views.py:2: this is kept only in case it has side effects\n"
  expect run_on("list app", "new_pay = True", app) == CommandResult { stdout, stderr }
}

test "a call of a wrapper that --only settles is reported in the other files" with scenarios {
  app = """
    --- core/gates.py
    def use_new(user):
        return is_enabled("new_pay", user)
    --- search/views.py
    from core.gates import use_new

    def find(user):
        if use_new(user):
            offer()
    """

  stdout = """
    --- a/core/gates.py
    +++ b/core/gates.py
    @@ -1,2 +1,2 @@
     def use_new(user):
    -    return is_enabled("new_pay", user)
    +    return True

    """

  stderr = """
    core/gates.py:1: user is no longer used here, but may be needed for another reason
    core/gates.py:2: this is now always True, and the code around it may be simpler
    search/views.py:4: use_new is left behind here, outside --only

    """

  expect run_on("--whole --only core list app", "new_pay = True", app)
    == CommandResult { stdout, stderr }
}
