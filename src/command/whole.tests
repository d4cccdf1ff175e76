// What --whole follows and removes across files, and what shields a name from it.
import server/scenarios { CommandResult }
import ../main { run_on }

test "--whole follows a constant from another file, and removes it" with scenarios {
  app = """
    --- names.py
    DARK = "dark"
    NEW_CHECKOUT = "new_checkout"
    VOICE = "voice"
    --- views.py
    from names import DARK, NEW_CHECKOUT as NEW

    def pay():
        if is_enabled(NEW):
            tap()
        return is_enabled(DARK)
    """

  stdout = """
    --- a/names.py
    +++ b/names.py
    @@ -1,3 +1,2 @@
     DARK = "dark"
    -NEW_CHECKOUT = "new_checkout"
     VOICE = "voice"
    --- a/views.py
    +++ b/views.py
    @@ -1,6 +1,5 @@
    -from names import DARK, NEW_CHECKOUT as NEW
    +from names import DARK
    {" "}
     def pay():
    -    if is_enabled(NEW):
    -        tap()
    +    tap()
         return is_enabled(DARK)

    """

  stderr = "names.py:2: NEW_CHECKOUT was removed, as nothing in the folder uses it now\n"
  expect run_on("--whole list app", "new_checkout = True\n", app)
    == CommandResult { stdout, stderr }
}

test "--whole follows an enum's members, and keeps them" with scenarios {
  app = """
    --- shop/__init__.py
    --- shop/names.py
    import enum

    class Flag(str, enum.Enum):
        CHECKOUT = "new_checkout"
        SNOW = "holiday"
    --- shop/views.py
    import json
    from vendor import flags
    from .names import Flag

    def pay(cart):
        if flags.is_enabled(Flag.SNOW):
            snow()
        if flags.is_enabled(Flag.CHECKOUT.value):
            tap()
        return json.dumps(cart)
    """

  stdout = """
    --- a/shop/views.py
    +++ b/shop/views.py
    @@ -1,10 +1,5 @@
     import json
    -from vendor import flags
    -from .names import Flag
    {" "}
     def pay(cart):
    -    if flags.is_enabled(Flag.SNOW):
    -        snow()
    -    if flags.is_enabled(Flag.CHECKOUT.value):
    -        tap()
    +    tap()
         return json.dumps(cart)

    """

  stderr = """
    shop/names.py:4: new_checkout is named here, but not in a check
    shop/names.py:5: holiday is named here, but not in a check

    """

  expect run_on("--whole list app", "new_checkout = True\nholiday = False\n", app)
    == CommandResult { stdout, stderr }
}

test "--whole follows a wrapper, and removes all that only the dead branch used" with scenarios {
  app = """
    --- gates.py
    def use_new(user):
        return is_enabled("new_checkout", user)
    def use_dark(user):
        return is_enabled("dark", user)
    --- legacy.py
    import os
    import json
    def _encode(cart):
        return json.dumps(cart)
    def charge_v1(cart):
        return send(_encode(cart))
    def refund(cart):
        return undo(cart)
    --- views.py
    import payments
    import legacy
    from gates import use_new

    def pay(cart):
        if not use_new(load_user()):
            return legacy.charge_v1(cart)
        return payments.charge(cart)
    """

  stdout = """
    --- a/gates.py
    +++ b/gates.py
    @@ -1,4 +1,2 @@
    -def use_new(user):
    -    return is_enabled("new_checkout", user)
     def use_dark(user):
         return is_enabled("dark", user)
    --- a/legacy.py
    +++ b/legacy.py
    @@ -1,8 +1,3 @@
     import os
    -import json
    -def _encode(cart):
    -    return json.dumps(cart)
    -def charge_v1(cart):
    -    return send(_encode(cart))
     def refund(cart):
         return undo(cart)
    --- a/views.py
    +++ b/views.py
    @@ -1,8 +1,5 @@
     import payments
    -import legacy
    -from gates import use_new
    {" "}
     def pay(cart):
    -    if not use_new(load_user()):
    -        return legacy.charge_v1(cart)
    +    load_user()
         return payments.charge(cart)

    """

  stderr = """
    gates.py:1: use_new was removed, as nothing in the folder uses it now
    legacy.py:5: charge_v1 was removed, as nothing in the folder uses it now
    views.py:6: this is kept only in case it has side effects

    """

  expect run_on("--whole list app", "new_checkout = True\n", app)
    == CommandResult { stdout, stderr }
}

test "--whole keeps an import that loads a module with side effects" with scenarios {
  app = """
    --- client.py
    connect()
    --- gates.py
    import client

    def use_new(user):
        return is_enabled("new_checkout", user)
    --- views.py
    from gates import use_new

    def pay(user):
        if use_new(user):
            tap(user)
    """

  stdout = """
    --- a/gates.py
    +++ b/gates.py
    @@ -1,4 +1,4 @@
     import client
    {" "}
     def use_new(user):
    -    return is_enabled("new_checkout", user)
    +    return True
    --- a/views.py
    +++ b/views.py
    @@ -1,5 +1,4 @@
     from gates import use_new
    {" "}
     def pay(user):
    -    if use_new(user):
    -        tap(user)
    +    tap(user)

    """

  stderr = """
    gates.py:3: user is no longer used here, but may be needed for another reason
    gates.py:4: this is now always True, and the code around it may be simpler
    views.py:1: this is kept only in case it has side effects

    """

  expect run_on("--whole list app", "new_checkout = True\n", app)
    == CommandResult { stdout, stderr }
}

test "--whole keeps a type comment's import, and the copyright notice above one that goes"
    with scenarios {
  app = """
    --- kinds.py
    Cart = dict
    --- pay.py
    #!/usr/bin/env python3

    # Copyright 2026 Shop.
    import json

    def pay(cart):
        if not is_enabled("new_pay"):
            return json.dumps(cart)
        return tap(cart)
    --- views.py
    from kinds import Cart

    def show(cart):
        # type: (Cart) -> str
        if not is_enabled("new_pay"):
            return page(Cart(cart))
        return page(cart)
    """

  stdout = """
    --- a/pay.py
    +++ b/pay.py
    @@ -1,9 +1,6 @@
     #!/usr/bin/env python3
    {" "}
     # Copyright 2026 Shop.
    -import json
    {" "}
     def pay(cart):
    -    if not is_enabled("new_pay"):
    -        return json.dumps(cart)
         return tap(cart)
    --- a/views.py
    +++ b/views.py
    @@ -2,6 +2,4 @@
    {" "}
     def show(cart):
         # type: (Cart) -> str
    -    if not is_enabled("new_pay"):
    -        return page(Cart(cart))
         return page(cart)

    """

  expect run_on("--whole list app", "new_pay = True", app) == CommandResult { stdout }
}

test "--whole reports a check through a constant that another file sets again" with scenarios {
  app = """
    --- beta.py
    import trial

    trial.KEY = "dark"
    --- live.py
    KEY = "dark"
    --- trial.py
    KEY = "new_checkout"
    --- views.py
    import live
    import trial

    def pay():
        if is_enabled(live.KEY):
            dim()
        if is_enabled(trial.KEY):
            tap()
    """

  stderr = """
    trial.py:1: new_checkout is named here, but not in a check
    views.py:5: this may check new_checkout
    views.py:7: this may check new_checkout

    """

  expect run_on("--whole list app", "new_checkout = True\n", app) == CommandResult { stderr }
}

test "--whole neither follows nor removes a wrapper that a test mocks" with scenarios {
  app = """
    --- gates.py
    def use_new(user):
        return is_enabled("new_checkout", user)
    --- test_pay.py
    def test_old(mocker):
        mocker.patch("gates.use_new", return_value=False)
    --- views.py
    import gates

    def pay(user):
        if gates.use_new(user):
            tap(user)
    """

  stdout = """
    --- a/gates.py
    +++ b/gates.py
    @@ -1,2 +1,2 @@
     def use_new(user):
    -    return is_enabled("new_checkout", user)
    +    return True

    """

  stderr = """
    gates.py:1: user is no longer used here, but may be needed for another reason
    gates.py:2: this is now always True, and the code around it may be simpler

    """

  expect run_on("--whole list app", "new_checkout = True\n", app)
    == CommandResult { stdout, stderr }
}

test "--whole keeps the names that a file has if it can't be parsed" with scenarios {
  app = """
    --- cron.py
    import legacy
    print legacy.charge_v1(1)
    --- legacy.py
    def charge_v1(cart):
        return send(cart)
    def receipt_v1(cart):
        return show(cart)
    --- views.py
    import payments
    from legacy import charge_v1, receipt_v1

    def pay(cart):
        if not is_enabled("new_checkout"):
            return receipt_v1(charge_v1(cart))
        return payments.charge(cart)
    """

  stdout = """
    --- a/legacy.py
    +++ b/legacy.py
    @@ -1,4 +1,2 @@
     def charge_v1(cart):
         return send(cart)
    -def receipt_v1(cart):
    -    return show(cart)
    --- a/views.py
    +++ b/views.py
    @@ -1,7 +1,4 @@
     import payments
    -from legacy import charge_v1, receipt_v1
    {" "}
     def pay(cart):
    -    if not is_enabled("new_checkout"):
    -        return receipt_v1(charge_v1(cart))
         return payments.charge(cart)

    """

  stderr = """
    cron.py:2: skipped, as it isn't valid Python: Missing parentheses in call to 'print'. Did you mean print(...)?
    legacy.py:3: receipt_v1 was removed, as nothing in the folder uses it now

    """

  expect run_on("--whole list app", "new_checkout = True\n", app)
    == CommandResult { exit_code: 1, stdout, stderr }
}

test "--whole reports a lookup that shields every module" with scenarios {
  app = """
    --- gates.py
    def use_new():
        return is_enabled("new_checkout")
    --- plugins.py
    from importlib import import_module

    def load(a, b):
        return getattr(import_module(a), b)
    --- views.py
    from gates import use_new

    def pay():
        if use_new():
            tap()
    """

  stdout = """
    --- a/gates.py
    +++ b/gates.py
    @@ -1,2 +1,2 @@
     def use_new():
    -    return is_enabled("new_checkout")
    +    return True

    """

  stderr = """
    gates.py:2: this is now always True, and the code around it may be simpler
    plugins.py:4: this may look up any name, so --whole shields every module
    no file names the switch profiling

    """

  expect run_on("--whole list app", "new_checkout = True\nprofiling = False\n", app)
    == CommandResult { stdout, stderr }
}
