// Patching some of the files, by --only.
import server/scenarios { CommandResult, run_command, write_file }
import ../main { cart_app, run_on, with_folder }

test "--only matches whole names from the top of the folder" with scenarios {
  app = """
    --- pay.py
    def run():
        if is_enabled("new_checkout"):
            return tap()
        return swipe()
    --- pay/cards/views.py
    def run():
        if is_enabled("new_checkout"):
            return tap()
        return swipe()
    --- pay/views.py
    def run():
        if is_enabled("new_checkout"):
            return tap()
        return swipe()
    --- payroll/views.py
    def run():
        if is_enabled("new_checkout"):
            return tap()
        return swipe()
    --- tests/pay/views.py
    def run():
        if is_enabled("new_checkout"):
            return tap()
        return swipe()
    """

  stdout = """
    --- a/pay/cards/views.py
    +++ b/pay/cards/views.py
    @@ -1,4 +1,2 @@
     def run():
    -    if is_enabled("new_checkout"):
    -        return tap()
    -    return swipe()
    +    return tap()
    --- a/pay/views.py
    +++ b/pay/views.py
    @@ -1,4 +1,2 @@
     def run():
    -    if is_enabled("new_checkout"):
    -        return tap()
    -    return swipe()
    +    return tap()

    """

  stderr = """
    pay.py:2: new_checkout is still checked here, outside --only
    payroll/views.py:2: new_checkout is still checked here, outside --only
    tests/pay/views.py:2: new_checkout is still checked here, outside --only

    """

  expect run_on("--only pay list app", "new_checkout = True", app)
    == CommandResult { stdout, stderr }
}

test "--only may be repeated, and its paths may overlap" with scenarios {
  app = """
    --- pay/views.py
    def _old():
        return swipe()
    def run():
        if is_enabled("new_checkout"):
            return tap()
        return _old()
    --- tests/test_pay.py
    def run():
        if is_enabled("new_checkout"):
            return tap()
        return swipe()
    --- tests/test_search.py
    def run():
        if is_enabled("new_checkout"):
            return tap()
        return swipe()
    """

  stdout = """
    --- a/pay/views.py
    +++ b/pay/views.py
    @@ -1,6 +1,2 @@
    -def _old():
    -    return swipe()
     def run():
    -    if is_enabled("new_checkout"):
    -        return tap()
    -    return _old()
    +    return tap()
    --- a/tests/test_pay.py
    +++ b/tests/test_pay.py
    @@ -1,4 +1,2 @@
     def run():
    -    if is_enabled("new_checkout"):
    -        return tap()
    -    return swipe()
    +    return tap()

    """

  stderr = "tests/test_search.py:2: new_checkout is still checked here, outside --only\n"
  expect run_on(
    "--only ./pay/ --only tests/test_pay.py --only pay/views.py list app",
    "new_checkout = True",
    app,
  ) == CommandResult { stdout, stderr }
}

test "paths of --only that cover every file make no difference" with scenarios {
  (options, paths) = (each("list app", "--whole list app"), each(".", "shop --only broken.py"))
  with_folder("on = True\n", cart_app, () => {
    write_file("app/broken.py", "print 'on'\n")
    expect run_command("--only {paths} {options}") == run_command(options)
  })
}

test "a path of --only that covers no file stops the command" with scenarios {
  app = """
    --- pay/views.py
    def run():
        if is_enabled("new_checkout"):
            return tap()
        return swipe()
    --- search/views.py
    def run():
        if is_enabled("new_checkout"):
            return tap()
        return swipe()
    """

  stderr = "retire: serach covers no Python file\n"
  expect run_on("--only pay --only serach list app", "new_checkout = True", app)
    == CommandResult { exit_code: 2, stderr }
}

test "each path of --only that just covers unread files is named as it was typed" with scenarios {
  stderr = "retire: ./.venv/ covers no Python file\nretire: notes.txt covers no Python file\n"
  expect run_on("--only ./.venv/ --only shop --only notes.txt list app", "on = True\n", cart_app)
    == CommandResult { exit_code: 2, stderr }
}

test "a mention outside --only is reported as usual" with scenarios {
  app = """
    --- pay/views.py
    def run():
        return tap()
    --- search.py
    def run():
        if is_enabled("new_checkout"):
            return tap()
        return swipe()
    track("new_checkout")
    """

  stderr = """
    search.py:2: new_checkout is still checked here, outside --only
    search.py:5: new_checkout is named here, but not in a check

    """

  expect run_on("--only pay list app", "new_checkout = True", app) == CommandResult { stderr }
}

test "a file that can't be parsed is skipped even outside --only" with scenarios {
  app = """
    --- pay/views.py
    def run():
        if is_enabled("new_checkout"):
            return tap()
        return swipe()
    --- search.py
    if is_enabled("new_checkout")
        offer()
    """

  stdout = """
    --- a/pay/views.py
    +++ b/pay/views.py
    @@ -1,4 +1,2 @@
     def run():
    -    if is_enabled("new_checkout"):
    -        return tap()
    -    return swipe()
    +    return tap()

    """

  stderr = "search.py:1: skipped, as it isn't valid Python: expected ':'\n"
  expect run_on("--only pay list app", "new_checkout = True", app)
    == CommandResult { exit_code: 1, stdout, stderr }
}

test "--whole --only follows a constant into the covered files, and reports its other checks"
    with scenarios {
  app = """
    --- names.py
    NEW = "new_checkout"
    --- pay/__init__.py
    --- pay/legacy.py
    def charge_v1():
        return swipe()
    def refund():
        return undo()
    --- pay/views.py
    from names import NEW
    from .legacy import charge_v1

    def run():
        if is_enabled(NEW):
            return tap()
        return charge_v1()
    --- search.py
    from names import NEW

    def find():
        if is_enabled(NEW):
            offer()
    """

  stdout = """
    --- a/pay/legacy.py
    +++ b/pay/legacy.py
    @@ -1,4 +1,2 @@
    -def charge_v1():
    -    return swipe()
     def refund():
         return undo()
    --- a/pay/views.py
    +++ b/pay/views.py
    @@ -1,7 +1,2 @@
    -from names import NEW
    -from .legacy import charge_v1
    -
     def run():
    -    if is_enabled(NEW):
    -        return tap()
    -    return charge_v1()
    +    return tap()

    """

  stderr = """
    names.py:1: new_checkout is named here, but not in a check
    pay/legacy.py:1: charge_v1 was removed, as nothing in the folder uses it now
    search.py:4: new_checkout is still checked here, outside --only

    """

  expect run_on("--whole --only pay list app", "new_checkout = True", app)
    == CommandResult { stdout, stderr }
}

test "a wrapper is followed from outside --only, and stays" with scenarios {
  app = """
    --- gates.py
    def use_new(user):
        return is_enabled("new_checkout", user)
    --- pay/views.py
    from gates import use_new

    def run(user):
        if use_new(user):
            return tap(user)
        return swipe(user)
    """

  stdout = """
    --- a/pay/views.py
    +++ b/pay/views.py
    @@ -1,6 +1,2 @@
    -from gates import use_new
    -
     def run(user):
    -    if use_new(user):
    -        return tap(user)
    -    return swipe(user)
    +    return tap(user)

    """

  stderr = """
    gates.py:1: use_new is left behind here, outside --only
    gates.py:2: new_checkout is still checked here, outside --only

    """

  expect run_on("--whole --only pay list app", "new_checkout = True", app)
    == CommandResult { stdout, stderr }
}

test "a call of a wrapper that --only settles is reported in the other files" with scenarios {
  app = """
    --- core/gates.py
    def use_new(user):
        return is_enabled("new_pay", user)
    --- search/views.py
    from core.gates import use_new

    def find(user):
        if use_new(user):
            offer()
    """

  stdout = """
    --- a/core/gates.py
    +++ b/core/gates.py
    @@ -1,2 +1,2 @@
     def use_new(user):
    -    return is_enabled("new_pay", user)
    +    return True

    """

  stderr = """
    core/gates.py:1: user is no longer used here, but may be needed for another reason
    core/gates.py:2: this is now always True, and the code around it may be simpler
    search/views.py:4: use_new is left behind here, outside --only

    """

  expect run_on("--whole --only core list app", "new_pay = True", app)
    == CommandResult { stdout, stderr }
}
