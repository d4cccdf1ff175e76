// When a private helper goes, and when another file keeps it.
import server/scenarios { CommandResult }
import ../main { run_on }

test "a private method and a parameter go with their last use, but an unused one stays"
    with scenarios {
  app = """
    --- cart.py
    class Cart:
        def _idle(self):
            return 0

        def _fee(self):
            return 2

        def _total(self, price, rate):
            if not is_enabled("new_pay"):
                return price * rate + self._fee()
            return price

        def pay(self, price):
            return self._total(price, 3)
    """

  stdout = """
    --- a/cart.py
    +++ b/cart.py
    @@ -2,13 +2,8 @@
         def _idle(self):
             return 0
    {" "}
    -    def _fee(self):
    -        return 2
    -
    -    def _total(self, price, rate):
    -        if not is_enabled("new_pay"):
    -            return price * rate + self._fee()
    +    def _total(self, price):
             return price
    {" "}
         def pay(self, price):
    -        return self._total(price, 3)
    +        return self._total(price)

    """

  stderr = "no file names the switch snow\n"
  expect run_on("list app", "new_pay = True\nsnow = False\n", app)
    == CommandResult { stdout, stderr }
}

test "a helper stays if another file looks its module's names up by data" with scenarios {
  app = """
    --- routes.py
    import mail
    from store import shop as s

    def go(name):
        mail.send()
        return getattr(s, name)()
    --- mail.py
    def _card():
        return 1
    def send():
        if is_enabled("holiday"):
            _card()
        return 2
    --- store/shop.py
    def _old():
        return 1
    def pay():
        if is_enabled("holiday"):
            _old()
        return 2
    """

  stdout = """
    --- a/mail.py
    +++ b/mail.py
    @@ -1,6 +1,2 @@
    -def _card():
    -    return 1
     def send():
    -    if is_enabled("holiday"):
    -        _card()
         return 2
    --- a/store/shop.py
    +++ b/store/shop.py
    @@ -1,6 +1,4 @@
     def _old():
         return 1
     def pay():
    -    if is_enabled("holiday"):
    -        _old()
         return 2

    """

  stderr = "store/shop.py:1: _old is no longer used here, but may be needed for another reason\n"
  expect run_on("list app", "holiday = False\n", app) == CommandResult { stdout, stderr }
}

test "--whole keeps a private helper for a file that names its module in a string" with scenarios {
  app = """
    --- shop.py
    def _old():
        return swipe()
    def _fee():
        return rate()
    def _tax():
        return vat()
    def pay():
        if not is_enabled("new_pay"):
            return _old() + _fee() + _tax()
        return tap()
    --- test_fee.py
    import pytest

    def test_fee():
        assert pytest.importorskip("shop")._fee()
    --- test_old.py
    from unittest import mock

    def test_old():
        with mock.patch.multiple("shop", _old=mock.DEFAULT):
            run()
    """

  stdout = """
    --- a/shop.py
    +++ b/shop.py
    @@ -2,9 +2,5 @@
         return swipe()
     def _fee():
         return rate()
    -def _tax():
    -    return vat()
     def pay():
    -    if not is_enabled("new_pay"):
    -        return _old() + _fee() + _tax()
         return tap()

    """

  stderr = """
    shop.py:1: _old is no longer used here, but may be needed for another reason
    shop.py:3: _fee is no longer used here, but may be needed for another reason

    """

  expect run_on("--whole list app", "new_pay = True", app) == CommandResult { stdout, stderr }
}
