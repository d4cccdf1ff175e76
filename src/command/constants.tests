// Checks that name their switch by a constant, without --whole.
import server/scenarios { CommandResult, run_command, write_file }
import ../main { cart_app, run_on, with_folder }

test "a check through another file's constant is reported at its own line" with scenarios {
  (value, imported, key) = each(
    ("NEW_CHECKOUT = \"new_checkout\"", "NEW_CHECKOUT", "NEW_CHECKOUT"),
    ("CHECKOUT = Switch(\"new_checkout\")", "CHECKOUT as NEW", "NEW"),
  )

  app = """
    --- names.py
    {value}
    --- views.py
    from names import {imported}

    if is_enabled({key}):
        pay()
    """

  stderr = """
    names.py:1: new_checkout is named here, but not in a check
    views.py:3: this may check new_checkout

    """

  expect run_on("list app", "new_checkout = True\n", app) == CommandResult { stderr }
}

test "a check through a class's constant is reported at its own line" with scenarios {
  app = """
    --- views.py
    class Flags:
        CHECKOUT = "new_checkout"

    if is_enabled(Flags.CHECKOUT):
        pay()
    """

  stderr = """
    views.py:2: new_checkout is named here, but not in a check
    views.py:4: this may check new_checkout

    """

  expect run_on("list app", "new_checkout = True\n", app) == CommandResult { stderr }
}

test "a constant that's set twice gets a decision for each switch" with scenarios {
  app = """
    --- views.py
    KEY = "new_checkout"
    if beta():
        KEY = "beta_checkout"
    if is_enabled(KEY):
        pay()
    """

  stderr = """
    views.py:1: new_checkout is named here, but not in a check
    views.py:3: beta_checkout is named here, but not in a check
    views.py:4: this may check beta_checkout
    views.py:4: this may check new_checkout

    """

  expect run_on("list app", "new_checkout = True\nbeta_checkout = False\n", app)
    == CommandResult { stderr }
}

test "a check through a constant that's set to another is reported" with scenarios {
  app = """
    --- names.py
    class Flags:
        HOLIDAY = "holiday"
    --- seasons.py
    import names

    WINTER = names.Flags.HOLIDAY
    SEASON = WINTER
    --- views.py
    from seasons import SEASON

    if is_enabled(SEASON):
        banner()
    """

  stderr = """
    names.py:2: holiday is named here, but not in a check
    views.py:3: this may check holiday

    """

  expect run_on("list app", "holiday = False\n", app) == CommandResult { stderr }
}

test "a check through a constant that chooses between others is reported" with scenarios {
  app = """
    --- names.py
    NEW = "new_checkout"
    OLD = "dark"
    KEY = NEW if beta() else OLD
    --- views.py
    from names import KEY, NEW

    if is_enabled(KEY):
        tap()
    if is_enabled(NEW):
        pay()
    """

  stderr = """
    names.py:1: new_checkout is named here, but not in a check
    views.py:3: this may check new_checkout
    views.py:5: this may check new_checkout

    """

  expect run_on("list app", "new_checkout = True\n", app) == CommandResult { stderr }
}

test "a check through a parameter in capitals is reported as unknown" with scenarios {
  app = """
    --- views.py
    def gate(NAME):
        return is_enabled(NAME)
    """

  stderr = """
    views.py:2: can't tell which switch this checks
    no file names the switch new_checkout

    """

  expect run_on("list app", "new_checkout = True\n", app) == CommandResult { stderr }
}

test "a constant isn't taken for the switch of its name if it's set to another" with scenarios {
  list = """
    new_pay = True
    NEW_PAY = True
    SNOW = True
    SNOW_V2 = False
    ONE_TAP = True
    """

  app = """
    --- keys.py
    class Flags:
        ONE_TAP = "new_pay"
    --- views.py
    from keys import Flags
    NEW_PAY = "NEW_PAY_V2"
    SNOW = "SNOW_V2"
    if is_enabled(NEW_PAY):
        pay_v2()
    if is_enabled(SNOW):
        snow()
    if is_enabled(Flags.ONE_TAP):
        tap()
    """

  stdout = """
    --- a/views.py
    +++ b/views.py
    @@ -3,7 +3,4 @@
     SNOW = "SNOW_V2"
     if is_enabled(NEW_PAY):
         pay_v2()
    -if is_enabled(SNOW):
    -    snow()
    -if is_enabled(Flags.ONE_TAP):
    -    tap()
    +tap()

    """

  stderr = """
    keys.py:2: ONE_TAP is named here, but not in a check
    keys.py:2: new_pay is named here, but not in a check
    views.py:1: Flags is no longer used here, but may be needed for another reason
    views.py:2: NEW_PAY is named here, but not in a check
    views.py:3: SNOW is named here, but not in a check
    views.py:3: SNOW is no longer used here, but may be needed for another reason
    views.py:3: SNOW_V2 is named here, but not in a check
    views.py:4: this may check NEW_PAY

    """

  expect run_on("list app", list, app) == CommandResult { stdout, stderr }
}

test "a file's own constant isn't followed if another file sets it again" with scenarios {
  app = """
    --- beta.py
    import shop
    shop.GATE = "pay_v3"
    --- local_settings.py
    KEY = "pay_v3"
    --- shop.py
    GATE = "new_pay"
    def pay():
        if is_enabled(GATE):
            tap()
    --- views.py
    KEY = "new_pay"
    from local_settings import *
    LATER = "new_pay"
    if is_enabled(KEY):
        offer()
    if is_enabled(LATER):
        tap()
    """

  stdout = """
    --- a/views.py
    +++ b/views.py
    @@ -3,5 +3,4 @@
     LATER = "new_pay"
     if is_enabled(KEY):
         offer()
    -if is_enabled(LATER):
    -    tap()
    +tap()

    """

  stderr = """
    shop.py:1: new_pay is named here, but not in a check
    shop.py:3: this may check new_pay
    views.py:1: new_pay is named here, but not in a check
    views.py:3: LATER is no longer used here, but may be needed for another reason
    views.py:3: new_pay is named here, but not in a check
    views.py:4: this may check new_pay

    """

  expect run_on("list app", "new_pay = True", app) == CommandResult { stdout, stderr }
}

test "a later `*` by the folder's own name doesn't hold a constant back" with scenarios {
  (package, is_retired) = each(("app", true), ("vendor", false))
  with_folder("on = True\n", cart_app, () => {
    write_file(
      "app/pay.py",
      "KEY = 'on'\nfrom {package}.shop.cart import *\nshow(is_enabled(KEY))\n",
    )
    expect run_command("list app").stdout.contains("pay.py") == is_retired
  })
}
