// What --whole keeps because a framework may read it.
import server/scenarios { CommandResult }
import ../main { run_on }

const two_switches = "new_checkout = True\nprofiling = False\n"

test "--whole keeps a setting that a file reads through a library" with scenarios {
  app = """
    --- shop/__init__.py
    --- shop/old.py
    from shop.settings import OLD_URL, TIMEOUT

    def pay():
        if not is_enabled("new_checkout"):
            return post(OLD_URL, TIMEOUT)
        return tap()
    --- shop/settings.py
    TIMEOUT = 3
    OLD_URL = "https://old"
    --- shop/views.py
    from django.conf import settings

    def fetch():
        return get(settings.TIMEOUT)
    """

  stdout = """
    --- a/shop/old.py
    +++ b/shop/old.py
    @@ -1,6 +1,2 @@
    -from shop.settings import OLD_URL, TIMEOUT
    -
     def pay():
    -    if not is_enabled("new_checkout"):
    -        return post(OLD_URL, TIMEOUT)
         return tap()
    --- a/shop/settings.py
    +++ b/shop/settings.py
    @@ -1,2 +1 @@
     TIMEOUT = 3
    -OLD_URL = "https://old"

    """

  stderr = """
    shop/settings.py:2: OLD_URL was removed, as nothing in the folder uses it now
    no file names the switch profiling

    """

  expect run_on("--whole list app", two_switches, app) == CommandResult { stdout, stderr }
}

test "--whole still follows a setting that a file reads through a library" with scenarios {
  app = """
    --- shop/__init__.py
    --- shop/pay.py
    from shop.settings import ONE_TAP

    def pay():
        if ONE_TAP:
            tap()
    --- shop/settings.py
    ONE_TAP = is_enabled("new_checkout")
    --- shop/views.py
    from django.conf import settings

    def fetch():
        return get(settings.ONE_TAP)
    """

  stdout = """
    --- a/shop/pay.py
    +++ b/shop/pay.py
    @@ -1,5 +1,2 @@
    -from shop.settings import ONE_TAP
    -
     def pay():
    -    if ONE_TAP:
    -        tap()
    +    tap()
    --- a/shop/settings.py
    +++ b/shop/settings.py
    @@ -1 +1 @@
    -ONE_TAP = is_enabled("new_checkout")
    +ONE_TAP = True

    """

  stderr = """
    shop/settings.py:1: this is now always True, and the code around it may be simpler
    no file names the switch profiling

    """

  expect run_on("--whole list app", two_switches, app) == CommandResult { stdout, stderr }
}

test "--whole keeps the settings of a module that a string names" with scenarios {
  app = """
    --- manage.py
    import os

    os.environ.setdefault("DJANGO_SETTINGS_MODULE", "shop.settings")
    --- shop/__init__.py
    --- shop/settings.py
    MIDDLEWARE = ["vendor.csrf"]
    if is_enabled("profiling"):
        MIDDLEWARE += ["vendor.profile"]
    """

  stdout = """
    --- a/shop/settings.py
    +++ b/shop/settings.py
    @@ -1,3 +1 @@
     MIDDLEWARE = ["vendor.csrf"]
    -if is_enabled("profiling"):
    -    MIDDLEWARE += ["vendor.profile"]

    """

  stderr = """
    shop/settings.py:1: MIDDLEWARE is no longer used here, but may be needed for another reason
    no file names the switch new_checkout

    """

  expect run_on("--whole list app", two_switches, app) == CommandResult { stdout, stderr }
}

test "a module that a string names keeps what it imports by `*`, but no private name"
    with scenarios {
  app = """
    --- manage.py
    import os

    os.environ.setdefault("DJANGO_SETTINGS_MODULE", "shop.settings.dev")
    --- shop/__init__.py
    --- shop/settings/__init__.py
    --- shop/settings/base.py
    INSTALLED_APPS = ["vendor.auth"]
    --- shop/settings/dev.py
    from .base import *
    _TOOLS = ["vendor.profile"]
    DEBUG = True
    if is_enabled("profiling"):
        INSTALLED_APPS.extend(_TOOLS)
    """

  stdout = """
    --- a/shop/settings/dev.py
    +++ b/shop/settings/dev.py
    @@ -1,5 +1,2 @@
     from .base import *
    -_TOOLS = ["vendor.profile"]
     DEBUG = True
    -if is_enabled("profiling"):
    -    INSTALLED_APPS.extend(_TOOLS)

    """

  stderr = "no file names the switch new_checkout\n"
  expect run_on("--whole list app", two_switches, app) == CommandResult { stdout, stderr }
}

test "a module that's only imported by one that a string names still loses its old code"
    with scenarios {
  app = """
    --- manage.py
    import os

    os.environ.setdefault("DJANGO_SETTINGS_MODULE", "shop.settings")
    --- shop/__init__.py
    --- shop/settings.py
    INSTALLED_APPS = ["shop"]
    ROOT_URLCONF = "shop.urls"
    --- shop/urls.py
    from . import views

    urlpatterns = [views.pay]
    if not is_enabled("new_checkout"):
        urlpatterns.append(views.pay_v1)
    --- shop/views.py
    def pay_v1(request):
        return swipe(request)
    def pay(request):
        return tap(request)
    """

  stdout = """
    --- a/shop/urls.py
    +++ b/shop/urls.py
    @@ -1,5 +1,3 @@
     from . import views
    {" "}
     urlpatterns = [views.pay]
    -if not is_enabled("new_checkout"):
    -    urlpatterns.append(views.pay_v1)
    --- a/shop/views.py
    +++ b/shop/views.py
    @@ -1,4 +1,2 @@
    -def pay_v1(request):
    -    return swipe(request)
     def pay(request):
         return tap(request)

    """

  stderr = """
    shop/urls.py:3: urlpatterns is no longer used here, but may be needed for another reason
    shop/views.py:1: pay_v1 was removed, as nothing in the folder uses it now
    no file names the switch profiling

    """

  expect run_on("--whole list app", two_switches, app) == CommandResult { stdout, stderr }
}

test "a switch's name names no module, and a read in a dead branch keeps no setting"
    with scenarios {
  app = """
    --- names.py
    class Flag:
        SLOW = "profiling"
        NOTE = "profiling is over"
    --- profiling.py
    RATE = 5
    DEPTH = 2
    --- views.py
    import profiling
    from django.conf import settings

    def pay():
        if is_enabled("profiling"):
            sample(profiling.RATE, settings.RATE)
        return tap()
    """

  stdout = """
    --- a/profiling.py
    +++ b/profiling.py
    @@ -1,2 +1 @@
    -RATE = 5
     DEPTH = 2
    --- a/views.py
    +++ b/views.py
    @@ -1,7 +1,2 @@
    -import profiling
    -from django.conf import settings
    -
     def pay():
    -    if is_enabled("profiling"):
    -        sample(profiling.RATE, settings.RATE)
         return tap()

    """

  stderr = """
    names.py:2: profiling is named here, but not in a check
    names.py:3: profiling is named here, but not in a check
    profiling.py:1: RATE was removed, as nothing in the folder uses it now
    no file names the switch new_checkout

    """

  expect run_on("--whole list app", two_switches, app) == CommandResult { stdout, stderr }
}
