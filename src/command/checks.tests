// Which code is a check, and which checks have to stay.
import server/scenarios { CommandResult }
import ../main { run_on }

test "a call is no check unless it has the other arguments that its line shows" with scenarios {
  list = """
    check config.getboolean("ios", SWITCH)
    check getattr(settings, SWITCH)
    new_pay = True
    """

  app = """
    --- views.py
    if config.getboolean("android", "new_pay"):
        droid()
    if getattr(user, "new_pay", False):
        own()
    if config.getboolean('ios', "new_pay", fallback=False):
        apple()
    if getattr(conf.settings, "new_pay", False):
        tap()
    """

  stdout = """
    --- a/views.py
    +++ b/views.py
    @@ -2,7 +2,5 @@
         droid()
     if getattr(user, "new_pay", False):
         own()
    -if config.getboolean('ios', "new_pay", fallback=False):
    -    apple()
    -if getattr(conf.settings, "new_pay", False):
    -    tap()
    +apple()
    +tap()

    """

  stderr = """
    views.py:1: new_pay is named here, but not in a check
    views.py:3: new_pay is named here, but not in a check

    """

  expect run_on("list app", list, app) == CommandResult { stdout, stderr }
}

test "a check may be negated, awaited or an index" with scenarios {
  list = """
    check not is_disabled(SWITCH)
    check await fetch_flag(SWITCH)
    check FEATURES[SWITCH]
    new_pay = True
    snow = False
    """

  app = """
    --- views.py
    async def pay():
        if is_disabled("new_pay"):
            swipe()
        if await fetch_flag("new_pay"):
            tap()
        if FEATURES["snow"]:
            snow()
    """

  stdout = """
    --- a/views.py
    +++ b/views.py
    @@ -1,7 +1,2 @@
     async def pay():
    -    if is_disabled("new_pay"):
    -        swipe()
    -    if await fetch_flag("new_pay"):
    -        tap()
    -    if FEATURES["snow"]:
    -        snow()
    +    tap()

    """

  expect run_on("list app", list, app) == CommandResult { stdout }
}

test "a check in an f-string stays, and is reported" with scenarios {
  app = """
    --- views.py
    print(f"\{is_enabled('new_pay')}")
    # Drop this with snow.
    """

  stderr = """
    views.py:1: this check of new_pay can't be replaced safely
    views.py:2: this comment names snow

    """

  expect run_on("list app", "new_pay = True\nsnow = False\n", app) == CommandResult { stderr }
}
