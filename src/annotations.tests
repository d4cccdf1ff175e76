import ./report { Report }
import ./whole/samples

// Returns what either kind of run does to a name that a dead branch used: whether it says that the
// name is no longer used, and whether it removes any line that binds it.
fn fate(listing: Str, name: Str) -> (Bool, Bool) {
  report =
    Report(samples.project_of(listing), samples.switches().value, is_whole: each(false, true))
  expect report.is_complete and not report.patch.is_empty()
  (
    report.messages.any(message => message.contains(": {name} is no longer used here")),
    report.patch.split('\n').any(line => line.starts_with("-") and line.contains("# binding")),
  )
}

// The code is in a function, and NAME is in scope there.
fn fate_beside(code: Str) -> (Bool, Bool) {
  (top, inside, spelling) = each(
    ("from kinds import Cart  # binding", "", "Cart"),
    ("import kinds  # binding", "", "kinds.Cart"),
    ("import api as kinds  # binding", "", "kinds.Basket"),
    ("_Cart = dict  # binding", "", "_Cart"),
    ("class _Cart: pass  # binding", "", "_Cart"),
    ("", "from kinds import Cart  # binding", "Cart"),
    ("", "Cart = dict  # binding", "Cart"),
  )

  listing = """
    --- kinds.py
    Cart = dict  # binding
    Other = list  # binding
    --- api.py
    from kinds import Other as Basket  # binding
    --- views.py
    {top}
    def show():
      {inside}
      if OFF: NAME(1)
      {code}
    """

  fate(listing.replace("NAME", spelling), spelling.cut('.').0)
}

test "a name that a type comment or a quoted annotation still uses is neither removed nor reported" {
  code = each(
    "a = load()  # type: NAME",
    "for a in b:  #type:Dict[str, 'NAME']  # remark\n    pass",
    "def f(Cart, kinds):\n    # type: (int, *NAME) -> None\n    pass",
    "def f():  # type: (...) -> NAME\n    pass",
    "def f(\n    a,  # type: Tuple[Literal['a'], 'NAME']\n  ): pass",
    "class A:\n    Cart = None  # type: NAME",
    "if ON:\n    a = 1  # type: NAME",
    "a: 'NAME' = load()",
    "def f(a: List['''NAME | None''']): pass",
    "def f() -> \"List['NAME']\": pass",
  )

  expect fate_beside(code) == (false, false)
}

test "any other comment or string is no use, and nor is one that goes" {
  code = each(
    "a = load()  # NAME",
    "a = load()  # type: ignore[NAME]",
    "a = load()  # type: int  # NAME",
    "a = load()  # type: other.NAME",
    "# type: the kind of NAME\n  load()",
    "a: Literal['NAME'] = load()",
    "if OFF:\n    a = 1  # type: NAME",
    "a = 1  # type: NAME\n  if OFF: a",
    "def f():\n    # type: () -> NAME\n    pass\n  if OFF: f()",
  )

  expect fate_beside(code) is (true, false) | (false, true)
}

test "a member that a class pattern still reads isn't reported" {
  (pattern, is_reported) = each(("A(_old=1)", false), ("A(1)", false), ("A(other=_old)", true))
  listing = """
    --- shop.py
    class A:
      __match_args__ = ('_old',)
      @property
      def _old(self): return 1  # binding
      def pay(self):
        if OFF: log(self._old)
    match a:
      case {pattern}: pass
    """

  expect fate(listing, "_old") == (is_reported, false)
}

test "a type comment keeps what it gets by `*`, and nothing once its function goes" {
  views = "from kinds import *\ndef show(a):\n  # type: (Cart) -> None\n  if OFF: Cart(a)"
  listing = "--- kinds.py\nCart = dict\n--- views.py\n{views}"
  expect not samples.changed(listing).contains("--- kinds.py")
  expect samples.changed("{listing}\nif OFF: show(1)")
    == "--- kinds.py\n--- views.py\nfrom kinds import *"
}
