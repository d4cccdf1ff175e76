// These tests run on a whole project.
import ./examples

pub fn project_of(files: [(Str, Str)]) -> Frozen<Project> {
  Frozen.of(Project(files.map(((name, text)) => File { name, contents: concat([text, "\n"]) })))
}

fn report_on(files: [(Str, Str)]) -> Report {
  Report(project_of(files), Switches.parse(examples.list))
}

// Returns the decisions about the last line of shop.py, without their place.
fn last_line_decisions(shop: Str, others: [(Str, Str)] = []) -> List<Text> {
  report = report_on([("shop.py", shop)] + others)
  expect report.is_complete and report.patch.is_empty()

  place = "shop.py:{shop.lines().size}: "
  report.messages.filter_map(message => message.strip_prefix(place).map(rest => "{rest}"))
}

test "a check through a constant is reported just if the folder sets it to a listed switch" {
  setting = each(
    "KEY = VALUE",
    "KEY: Final = Switch(name=VALUE)",
    "OTHER = KEY = VALUE if a else 'live'",
    "[OTHER, (KEY, _)] = 1, (VALUE, 2)",
    "KEY = 'live'\nif a:\n  KEY = VALUE",
    "KEY = 'live'\nKEY += VALUE",
    "class Flags(Enum):\n  KEY = VALUE",
    "def load():\n  Flags.KEY = VALUE",
    "load(KEY := VALUE)",
  )

  (value, expected) = each<(Str, List<Text>)>(
    ("'off'", ["this may check off"]),
    ("pick('on', 'layout', 'live')", ["this may check layout", "this may check on"]),
    ("'off-peak'", []),
    ("f'\{a}off'", []),
  )

  (start, key) = each(
    ("from names import KEY", "KEY"),
    ("from names import *", "KEY"),
    ("from names import KEY as NEW", "NEW"),
    ("from flags import NEW", "NEW"),
    ("from api import NEWEST as LAST", "LAST"),
    ("import names", "names.Flags.KEY"),
    ("import api", "api.NEWEST"),
    ("KEY = 'live'", "KEY"),
  )

  names = setting.replace("VALUE", value)
  others: [(Str, Str); 3] = [
    ("api.py", "from flags import (\n  NEW as  NEWEST,\n)"),
    ("flags/__init__.py", "from names import KEY as NEW"),
    ("names.py", names),
  ]

  expect last_line_decisions("{start}\nshow(is_enabled({key}))", others) == expected
}

// Each passes the constant OLD of the module BEFORE on, as NEW.
const handovers: List<Text> = [
  "from BEFORE import OLD as NEW",
  "from BEFORE import *\nNEW = OLD",
  "from BEFORE import OLD as OWN_NEW\nNEW: Final = (\n  OWN_NEW\n)",
  "import BEFORE\nNEW = _ = BEFORE.OLD",
  "import BEFORE\n_, [NEW] = 1, [BEFORE.OLD]",
  "import BEFORE\nclass Flags:\n  NEW = 'live'\n  if a: NEW \\\n  = BEFORE.OLD",
  "import BEFORE\ndef load(): Flags.NEW = BEFORE.Flags.OLD",
  "import BEFORE\nload(NEW := BEFORE.OLD)\nBEFORE.OLD = NEW",
  "import BEFORE\nNEW = LIVE if a else BEFORE.OLD",
  "import BEFORE\nNEW = a and BEFORE.OLD or (b := 'live')",
]

fn handover(before: Str, old_name: Str, new_name: Str) -> Text {
  handovers[each(0..handovers.size)]
    .replace("BEFORE", before)
    .replace("OLD", old_name)
    .replace("NEW", new_name)
}

test "however a constant is passed on, a check through it gets the decisions of the first" {
  (first, value, expected) = each<(Str, Str, List<Text>)>(
    ("KEY", "'off' if a else 'on'", ["this may check off", "this may check on"]),
    ("ON", "load()", ["this may check ON"]),
    ("KEY", "'live'", []),
  )

  names = "{first} = {value}"
  second = handover("names", first, "SECOND")
  third = handover("second", "SECOND", "THIRD")
  check = "is_enabled({if third.contains("Flags") { "Flags." } else { "" }}THIRD)"
  others: [(Str, Str); 2] = [("names.py", names), ("second.py", second)]
  expect last_line_decisions("{third}\n{check}", others) == expected
  expect last_line_decisions("from third import *\n{check}", others + [("third.py", third)])
    == expected
}

test "a constant that chooses between constants stands for each, but not for its condition" {
  value = each("A if C else B", "A or B", "a and A or (B if C else LIVE)")
  others: [(Str, Str); 1] = [("names.py", "A = 'on'\nB = 'off'\nC = 'layout'")]
  expect last_line_decisions("KEY = {value}\nis_enabled(KEY)", others)
    == ["this may check off", "this may check on"]
}

test "a constant that's set to anything more than another isn't followed" {
  setting = each(
    "NEXT = KEY + '_peak'",
    "NEXT = after(KEY)",
    "NEXT = KEY.value",
    "NEXT = key",
    "NEXT = 'live'\nNEXT += KEY",
    "NEXT, _ = LIVE, KEY",
    "def f(KEY):\n  global NEXT\n  NEXT = KEY",
  )

  expect last_line_decisions("{setting}\nis_enabled(NEXT)", [("names.py", "key = KEY = 'on'")])
    .is_empty()
}

test "every check that takes a constant is reported, wherever it stands" {
  statement = each(
    "show(not flags.is_disabled(Flags.KEY, user))",
    "async def f(): await fetch_flag(Flags.KEY)",
    "flag_is_active(request, Flags.KEY)",
    "lookup(name=Flags.KEY)",
    "FEATURES[Flags.KEY] = 1",
    "FEATURES[Flags.KEY]()",
    "show(f'\{is_enabled(Flags.KEY)}')",
  )

  expect last_line_decisions("class Flags:\n  KEY = 'on'\n{statement}") == ["this may check on"]
}

test "a variable that gets its values as the code runs is no constant, whatever its name" {
  shop = each(
    "def f(KEY):\n  is_enabled(KEY)",
    "def f(*, KEY='live'):\n  def g(): is_enabled(KEY)",
    "lambda KEY: is_enabled(KEY)",
    "for KEY in keys:\n  is_enabled(KEY)",
    "KEY = 'live'\nfor _, (KEY, *_) in rows:\n  is_enabled(KEY)",
    "[is_enabled(KEY) for KEY in keys]",
    "with pick() as KEY:\n  is_enabled(KEY)",
    "match pick():\n  case KEY: is_enabled(KEY)",
  )

  // KEY is another file's constant, and ON is listed.
  found =
    last_line_decisions(shop.replace("KEY", each("NAME", "KEY", "ON")), [("a.py", "KEY = 'on'")])
  expect found.filter(message => not message.starts_with("ON is named here"))
    == ["can't tell which switch this checks"]
}

test "checks through other constants stay unreported" {
  shop = each(
    "from names import LIVE\nis_enabled(LIVE)",
    "from names import LIVE as KEY\nis_enabled(KEY)",
    "from names import NEW\nis_enabled(NEW)",
    "NEWEST = 'live'\nis_enabled(NEWEST)",
    "def f(LIVE): pass\nis_enabled(LIVE)",
    "is_enabled(TABLE)",
    "show(settings.KEY)",
  )

  others: [(Str, Str); 3] = [
    ("names.py", "KEY = 'on'\nLIVE: Literal['on'] = pick()\nNEW = 'live'\nTABLE[LIVE] = 'on'"),
    ("page.py", "from names import KEY as NEW"),
    ("flags/__init__.py", "from names import KEY as NEWEST"),
  ]

  expect last_line_decisions(shop, others).is_empty()
}

test "a listed constant that's imported under another name is reported" {
  expect last_line_decisions("from names import ON as NEW\nis_enabled(NEW)")
    == ["this may check ON"]
}

test "a constant is seen in a file that has to be skipped for its encoding" {
  report = Report(
    Frozen.of(Project([
      File { name: "names.py", contents: concat(["# coding: latin-1\nKEY = 'on'  # ", [0xe9]]) },
      File { name: "shop.py", contents: concat(["is_enabled(names.KEY)"]) },
    ])),
    Switches.parse("on = True"),
  )

  expect report.messages == ["names.py: skipped, as it isn't UTF-8", "shop.py:1: this may check on"]
}

test "listing a constant retires its checks" {
  report =
    report_on([("names.py", "ON = 'on'"), ("shop.py", "from names import ON\na = is_enabled(ON)")])
  expect report.patch.contains("+a = True\n")
  expect not report.messages.any(message => message.contains("may check"))
}

test "a check goes in the same run as the call of the property that held it back" {
  class = "class A:\n @property\n def NAME(self): return [1, is_enabled('on', USER)]"
  report = report_on([
    ("a.py", "while is_enabled('off', a.first): f()"),
    ("b.py", class.replace("NAME", "first").replace("USER", "a.second")),
    ("c.py", class.replace("NAME", "second").replace("USER", "a.plain")),
  ])

  expect report.patch.contains("-while is_enabled('off', a.first): f()\n")
  decisions = report.messages.filter(message => not message.starts_with("no file names"))
  expect decisions == ["b.py:3", "c.py:3"].map(place => {
    "{place}: this is now always True, and the code around it may be simpler"
  })
}

test "so does one that a descriptor held back" {
  report = report_on([
    ("a.py", "while is_enabled('off', a.first): f()"),
    ("b.py", "class A:\n first = Lazy()"),
    ("c.py", "class Lazy:\n if is_enabled('off'):\n  def __get__(self, row, kind): pass"),
  ])

  expect report.is_complete and report.patch.contains("-while is_enabled('off', a.first): f()\n")
}

test "a lookup by data keeps the helpers of the module that its import means" {
  (path, start, stays) = each(
    ("store/__init__.py", "import store as s", true),
    ("store/__init__.py", "from .. import store as s", true),
    ("store/__init__.py", "from store import shop as s", false),
    ("store/shop.py", "import store as s", false),
    ("src/store/shop.py", "from store import shop as s", true),
    ("store/shop.py", "from app.store import shop as s", true),
    ("store/shop.py", "from other import shop as s", false),
    ("store/shop.py", "from . import shop as s", false),
    ("__init__.py", "import app as s", true),
    ("__init__.py", "from app import Cart as s", false),
  )

  report = report_on([
    (path, "def _old(): pass\nif is_enabled('off'): _old()"),
    ("web/routes.py", "{start}\ngetattr(s, name)"),
  ])

  expect report.patch.contains("-def _old") != stays
}

test "a helper stays if its own file reads it from its own module" {
  (code, stays) = each(
    ("import store.shop as me\nme._old()", true),
    ("import store\nstore.shop._old()", true),
    ("from .shop import _old as kept", true),
    ("import_module(__name__)._old()", true),
    ("import mail\nmail._old()", false),
  )

  report = report_on([("store/shop.py", "def _old(): pass\nif is_enabled('off'): _old()\n{code}")])
  expect report.patch.contains("-def _old") != stays
}

fn patch_of(shop: Str, forms: [Str]) -> List<u8> {
  list = forms.map(form => "check {form}\n").join("")
  Report(project_of([("shop.py", shop)]), Switches.parse("{list}on = True")).patch
}

test "a check line isn't hidden by a shorter one above it" {
  expect patch_of("a = kill.enabled('on')", ["enabled(SWITCH)", "not kill.enabled(SWITCH)"])
    .contains("+a = False\n")
}

const overlapping_forms: List<Text> = [
  "get(SWITCH)",
  "not get(_, SWITCH)",
  "not get(name=SWITCH)",
  "get(eu, SWITCH)",
  "not get(kill.eu, SWITCH)",
  "not get(SWITCH, invert=True)",
  "not kill.get(SWITCH)",
  "kill.get(_, name=SWITCH)",
  "eu.kill.get(SWITCH)",
  "get[SWITCH]",
  "not kill.get[SWITCH]",
]

test "code that's written just like a check line gives the final value, whatever else is listed" {
  first = overlapping_forms[each(0..overlapping_forms.size)]
  second = overlapping_forms[each(0..overlapping_forms.size)]
  code = each(first, second).replace("SWITCH", "'on'")
  expect patch_of("a = {code}", [first, second]).contains("+a = True\n")
}

test "a property keeps its call if --only leaves its file out" {
  project = project_of([
    ("shop.py", "while is_enabled('on', user.plan): a"),
    ("user.py", "class User:\n @property\n def plan(s): return is_enabled('off') and load()"),
  ])

  switches = Switches.parse(examples.list)
  whole = each(false, true)
  expect Report(project, switches, whole).patch.contains("+while True: a")
  expect Report(project, switches, whole, Coverage { paths: ["shop.py"] }).patch.is_empty()
}

// Each has an argument as a line shows it, and then its other spellings. No two match each other.
const arguments: List<List<Text>> = [
  ["'ios'", "\"ios\"", "('''ios''')", "r'ios'"],
  ["'i os'"],
  ["b'ios'", "b\"ios\""],
  ["f'\{a}ios'", "f\"\"\"\{a}ios\"\"\""],
  ["f'\{a} ios'"],
  ["ios", "self.ios", "(ios)"],
  ["radios"],
  ["os.name", "self . os.name"],
  ["user.name"],
  ["1"],
  ["1.0"],
  ["True"],
  ["-1", "- 1"],
  ["a + 1", "a+1", "a  # remark\n + 1"],
  ["a - 1"],
  ["[not a]"],
  ["[nota]"],
  ["['a', b]", "[ \"a\",b ]"],
  ["('a', b)"],
  ["['a', 'b']"],
]

// Says whether a call is retired by this line.
fn fits(call: Str, line: Str) -> Bool { not patch_of("a = {call}", [line]).is_empty() }

test "a call is retired just if each argument that its line shows is there, in any spelling" {
  (shown, given) = (each(0..arguments.size), each(0..arguments.size))
  shape = each("get(ARG, SWITCH)", "get(SWITCH, _, ARG)", "get(key=SWITCH, by=ARG)")
  for spelling in arguments[given] {
    call = shape.replace("SWITCH", "'on'").replace("ARG", spelling)
    expect fits(call, shape.replace("ARG", arguments[shown][0])) == (shown == given)
  }
}

test "an argument has to be in the place that its line shows, and there may be more" {
  (call, is_check) = each(
    ("get('on', 1, by=2)", true),
    ("get('on', 1, 3, user=4, by=2, **rest)", true),
    ("get('on', 1)", false),
    ("get('on', by=2)", false),
    ("get('on', 1, 2)", false),
    ("get('on', 3, 1, by=2)", false),
    ("get('on', 1, user=2)", false),
    ("get('on', *more, by=2)", false),
    ("get('on', 1, **rest)", false),
  )

  line = each("get(SWITCH, 1, by=2)", "get(SWITCH, 1, _, *_, by=2, user=_, **_)")
  expect fits(call, line) == is_check
}

expect not fits("get('on', *more, 1)", "get(SWITCH, _, 1)")

test "a constant that may hold another switch than its name says is reported, even outside --only" {
  names = each("ON = 'live'", "from a import LIVE as ON", "ON = 'on'\nprint 1")
  shop = "is_enabled(names.ON)\nis_enabled(names.ON if is_enabled('on') else a)"
  covered = Coverage { paths: [each("shop.py", "names.py")] }
  project = project_of([("names.py", names), ("shop.py", shop)])
  report = Report(project, Switches.parse(examples.list), each(false, true), covered)
  expect report.messages.has("shop.py:1: this may check ON")
  expect report.patch.contains("+is_enabled(names.ON)") == covered.has("shop.py")
}

test "one that's given no string is still the switch of its name, and so is any setting" {
  (names, check) = each(
    ("class Flags(Enum): ON = enum.auto()\nschema(enum='a')", "is_enabled(Flags.ON)"),
    ("BIT = 3\nON = 1 << BIT", "is_enabled(ON)"),
    ("ON = vendor.ON", "is_enabled(ON)"),
    ("ON = getenv('ON', 'no') == 'yes'", "settings.ON"),
  )

  expect report_on([("names.py", names), ("shop.py", "a = {check}")]).patch.contains("+a = True")
}
