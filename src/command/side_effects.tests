// What stays because it may do something.
import server/scenarios { CommandResult }
import ../main { run_on }

test "a read of another file's property stays if the property makes a call" with scenarios {
  app = """
    --- sessions.py
    class Session:
        @property
        def token(self):
            return self.refresh()
    --- views.py
    def home(session):
        if session.token and is_enabled("holiday"):
            banner()
        return page()
    """

  stdout = """
    --- a/views.py
    +++ b/views.py
    @@ -1,4 +1,3 @@
     def home(session):
    -    if session.token and is_enabled("holiday"):
    -        banner()
    +    session.token
         return page()

    """

  stderr = "views.py:2: this is kept only in case it has side effects\n"
  expect run_on("list app", "holiday = False\n", app) == CommandResult { stdout, stderr }
}

test "a read of a property stays if it reads one that makes a call, and goes if it's harmless"
    with scenarios {
  app = """
    --- accounts.py
    class Account:
        @property
        def key(self):
            return self.session.token

        @property
        def title(self):
            return self.label
    --- sessions.py
    class Session:
        @property
        def token(self):
            return self.refresh()
    --- views.py
    def home(account):
        if account.title and is_enabled("holiday"):
            banner()
        if is_enabled("holiday", account.key):
            snow()
        return page()
    """

  stdout = """
    --- a/views.py
    +++ b/views.py
    @@ -1,6 +1,3 @@
     def home(account):
    -    if account.title and is_enabled("holiday"):
    -        banner()
    -    if is_enabled("holiday", account.key):
    -        snow()
    +    account.key
         return page()

    """

  stderr = "views.py:4: this is kept only in case it has side effects\n"
  expect run_on("list app", "holiday = False\n", app) == CommandResult { stdout, stderr }
}

test "a read of a property that has an index is kept" with scenarios {
  app = """
    --- cart.py
    class Cart:
        @property
        def gifts(self):
            return self.lines["gift"]
    --- views.py
    def pay(cart):
        if cart.gifts and not is_enabled("new_pay"):
            wrap()
        return tap(cart)
    """

  stdout = """
    --- a/views.py
    +++ b/views.py
    @@ -1,4 +1,3 @@
     def pay(cart):
    -    if cart.gifts and not is_enabled("new_pay"):
    -        wrap()
    +    cart.gifts
         return tap(cart)

    """

  stderr = "views.py:2: this is kept only in case it has side effects\n"
  expect run_on("list app", "new_pay = True", app) == CommandResult { stdout, stderr }
}

test "a read through a descriptor stays, while one of a plain attribute goes" with scenarios {
  app = """
    --- fields.py
    class Lazy:
        def __get__(self, row, kind):
            return query(row)

    class Fetch(Lazy):
        pass

    class Money:
        pass
    --- models.py
    import fields

    class Order:
        customer = fields.Fetch()
        total = fields.Money()
    --- views.py
    def home(order):
        if order.total and is_enabled("holiday"):
            snow()
        if order.customer and is_enabled("holiday"):
            banner()
        return page()
    """

  stdout = """
    --- a/views.py
    +++ b/views.py
    @@ -1,6 +1,3 @@
     def home(order):
    -    if order.total and is_enabled("holiday"):
    -        snow()
    -    if order.customer and is_enabled("holiday"):
    -        banner()
    +    order.customer
         return page()

    """

  stderr = "views.py:4: this is kept only in case it has side effects\n"
  expect run_on("list app", "holiday = False\n", app) == CommandResult { stdout, stderr }
}

test "a read of a cached property stays, though it makes no call" with scenarios {
  app = """
    --- models.py
    from functools import cached_property

    class Cart:
        @cached_property
        def first_total(self):
            return self.total
    --- views.py
    def add(cart):
        if cart.first_total and is_enabled("holiday"):
            banner()
        cart.total += 5
        return cart.first_total
    """

  stdout = """
    --- a/views.py
    +++ b/views.py
    @@ -1,5 +1,4 @@
     def add(cart):
    -    if cart.first_total and is_enabled("holiday"):
    -        banner()
    +    cart.first_total
         cart.total += 5
         return cart.first_total

    """

  stderr = "views.py:2: this is kept only in case it has side effects\n"
  expect run_on("list app", "holiday = False\n", app) == CommandResult { stdout, stderr }
}

test "a read that may come too early in a cycle of imports is kept" with scenarios {
  app = """
    --- names.py
    try:
        import views
    except AttributeError:
        print("early")
    LIMIT = 1
    def live():
        return 2
    --- views.py
    import names
    _old = names.LIMIT
    from names import live
    def pay():
        if not is_enabled("new_pay"):
            return _old
        return live()
    """

  stdout = """
    --- a/views.py
    +++ b/views.py
    @@ -2,6 +2,4 @@
     _old = names.LIMIT
     from names import live
     def pay():
    -    if not is_enabled("new_pay"):
    -        return _old
         return live()

    """

  stderr = "views.py:2: this is kept only in case it has side effects\n"
  expect run_on("list app", "new_pay = True", app) == CommandResult { stdout, stderr }
}

test "a local variable that may keep an object alive stays" with scenarios {
  app = """
    --- jobs.py
    def export(rows, path):
        lock = Lock(path)
        size = rows.size
        old = ready() and is_enabled("holiday")
        if old:
            log(lock, size)
        write(rows, path)
    """

  stdout = """
    --- a/jobs.py
    +++ b/jobs.py
    @@ -1,7 +1,4 @@
     def export(rows, path):
         lock = Lock(path)
    -    size = rows.size
    -    old = ready() and is_enabled("holiday")
    -    if old:
    -        log(lock, size)
    +    ready()
         write(rows, path)

    """

  stderr = """
    jobs.py:2: this is kept only in case it has side effects
    jobs.py:4: this is kept only in case it has side effects

    """

  expect run_on("list app", "holiday = False\n", app) == CommandResult { stdout, stderr }
}

test "a private top-level variable that may keep an object alive stays" with scenarios {
  app = """
    --- jobs.py
    _watcher = Watcher()

    def run():
        if is_enabled("holiday"):
            log(_watcher)
        work()
    """

  stdout = """
    --- a/jobs.py
    +++ b/jobs.py
    @@ -1,6 +1,4 @@
     _watcher = Watcher()
    {" "}
     def run():
    -    if is_enabled("holiday"):
    -        log(_watcher)
         work()

    """

  stderr = "jobs.py:1: this is kept only in case it has side effects\n"
  expect run_on("list app", "holiday = False\n", app) == CommandResult { stdout, stderr }
}
