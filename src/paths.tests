import ./project { File }

// The first file is the importer. Returns the modules that it may mean, and "library" if it may.
fn meant(files: Str, module: Str, own_name: Text? = "app", code: Str = "") -> Text {
  project = Project(files.words().map(name => File { name, contents: copy code.bytes }), own_name)
  targets = Paths(Frozen.of(project)).targets(Import { module }, 0)
  var found = targets.in_folder.map(target => target.module)
  if targets.may_be_library { found.push("library") }
  found.join(" ")
}

test "an absolute import means the module that's found from a folder above the importer" {
  expect meant("views.py names.py lib/names.py", "names") == "names"
  expect meant("a/views.py a/names.py b/names.py", "names") == "a/names"
  expect meant("shop/views.py shop/names.py", "shop.names") == "shop/names"
  expect meant("views.py shop/names.py", "shop") == "shop"
  expect meant("views.py shop/__init__.py", "shop.compiled") == "shop/compiled"
  expect meant("views.py names.py", "vendor.names") == "library"
}

test "or a package that's installed from elsewhere in the folder" {
  expect meant("tests/shop/test.py lib/shop/__init__.py", "shop") == "lib/shop"
  expect meant("tests/test.py src/names.py", "names") == "src/names"
}

test "anything else is uncertain" {
  expect meant("views.py a/names.py b/names.py", "names") == "a/names b/names library"
  expect meant("a/views.py a/names.py names.py", "names") == "a/names names"
  expect meant("a/views.py a/__init__.py a/json.py", "json") == "a/json library"
  expect meant("views.py names.py lib/names.py", "names", code: "sys.path.insert(0, 'lib')")
    == "names lib/names"
}

test "a relative import starts from the importer's package" {
  expect meant("a/b/views.py a/names.py names.py", "..names") == "a/names"
  expect meant("a/__init__.py a/names.py", ".names") == "a/names"
  expect meant("a/views.py", ".") == "a"
  expect meant("views.py names.py", "..app.names") == "names .."
}

test "an import may start with the folder's own name" {
  expect meant("views.py names.py", "app.names") == "names"
  expect meant("views.py names.py app.py", "app.names") == "names"
  expect meant("views.py app.py", "app") == "app"
  expect meant("views.py names.py", "app.names", none) == "names library"
  expect meant("views.py names.py __init__.py", "shop.names") == "names library"
}

test "a module is spelled as an absolute import may spell it, from any folder that may be on the path" {
  (files, dotted, is_spelled) = each(
    ("manage.py shop/settings.py shop/__init__.py", "shop.settings", true),
    ("manage.py shop/settings.py shop/__init__.py", "app.shop.settings", true),
    ("manage.py src/shop/settings.py shop/settings.py", "shop.settings", true),
    ("manage.py deploy/settings.py", "settings", true),
    ("shop/manage.py shop/settings.py shop/__init__.py", "settings", true),
    ("shop/__main__.py shop/settings.py shop/__init__.py", "settings", true),
    ("shop/__init__.py shop/settings.py", "settings", false),
    ("manage.py __init__.py", "app", true),
    ("manage.py shop/settings.py shop/__init__.py", "settings", false),
    ("manage.py workshop/settings.py", "shop.settings", false),
    ("manage.py settings.py", "vendor.settings", false),
  )

  project = Project(
    files.words().map(name => {
      code = if name.ends_with("manage.py") { "if __name__ == '__main__': start()" } else { "" }
      File { name, contents: copy code.bytes }
    }),
    "app",
  )

  paths = Paths(Frozen.of(project))
  expect paths.is_spelled(paths.of_file(1), dotted, 0) == is_spelled
}

test "a file's module goes by its path, and a package's by its folder's" {
  (name, module, called) = each(
    ("shop/pay.py", "shop/pay", "pay"),
    ("shop/pay/__init__.py", "shop/pay", "pay"),
    ("__init__.py", "", ""),
  )

  file = File { name, contents: [] }
  expect module_of(file) == module and module_name(file) == called
}

// The first file is the importer.
fn guessed(files: Str, dotted: Str) -> Text {
  project = Frozen.of(Project(files.words().map(name => File { name, contents: [] }), "app"))
  paths = Paths(project)
  paths.guesses(paths.spelled_out(dotted, 0), 0).map(at => project.files[at].name).join(" ")
}

test "a guess takes each file whose path ends that way, or just those near the importer" {
  expect guessed("views.py a/names.py b/names.py", "names") == "a/names.py b/names.py"
  expect guessed("a/views.py a/names.py b/names.py", "names") == "a/names.py"
  expect guessed("a/views.py a/names.py b/names.py", "..b.names") == "b/names.py"
}

test "a guess takes a library's name for the folder's own, where an import's targets don't" {
  expect guessed("views.py names.py", "vendor.names") == "names.py"
  expect meant("views.py names.py", "vendor.names") == "library"
}
