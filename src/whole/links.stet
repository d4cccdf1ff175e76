// Follows a reference through imports and aliases, to all that it may mean.
part of folder

pub type Meaning =
  | module(Text)
  | some_module(Pattern)
  | library(Text)      // its dotted name
  | defined(Name)      // It holds whatever this definition gives it.
  | enum_member(Name)  // Its value does.
  | unknown

pub data Trace {
  meanings: List<Meaning> = [],
  steps: Set<Name> = Set(),    // the definitions that it passes, which it needs
  modules: Set<Text> = Set(),  // those that it finds as attributes of their packages
  missing: Set<Text> = Set(),  // the names that it can't find
  is_forked: Bool = false,     // Somewhere on the way, it may mean several things.
  may_be_unbound: Bool = false,
  library_attributes: Set<Text> = Set(),  // those that it may read from a library's object
}

// Returns none if it's uncertain.
pub fn Trace.meaning(self) -> Meaning? {
  if @is_forked or @may_be_unbound { none } else { copy @meanings.first() }
}

// `found` has what each variable holds, and is empty for one that's still being followed.
type Search {
  trace: Trace = Trace {},
  found: Map<Name, List<Meaning>> = Map(),
  may_have_fetched_library: Bool = false,  // as `import_module("django.conf")` does
}

fn Search.may_be_from_library(self, meaning: Meaning) -> Bool {
  match meaning {
    :library(path) => not path.starts_with("builtins.")
    :some_module(_) | :unknown => @may_have_fetched_library
    else => false
  }
}

fn Search.distinct(edit self, meanings: [Meaning]) -> List<Meaning> {
  distinct = Set.of(meanings).into_list()
  if distinct.size > 1 { @trace.is_forked = true }
  distinct
}

fn Search.give_up(edit self, name: Str) -> List<Meaning> {
  @trace.missing.add(name)
  [:unknown]
}

pub fn Folder.trace(edit self, use: Use) -> Frozen<Trace> {
  if not @view.traces.has(use) {
    var search = Search {}
    meanings = @follow(edit search, use)
    @view.traces[use] = Frozen.of(Trace { ..search.trace, meanings })
  }

  @view.traces[use]
}

fn Folder.follow(edit self, edit search: Search, use: Use) -> List<Meaning> {
  reference = @reference(use)
  if not reference.is_bound { search.trace.may_be_unbound = true }

  var meanings: List<Meaning> = match reference.start {
    :variable(Local { scope: none, name }) => {
      found = @in_file(edit search, use.file, name)
      if found.is_empty() { [:library("builtins.{name}")] } else { found }
    }
    :variable(local) => @held_by(edit search, Name { file: use.file, local })
    :imported(wanted) => @imported(wanted, use.file, is_first_part: false)
    :first_part(wanted) => @imported(wanted, use.file, is_first_part: true)
    :own_module => [:module(@paths.of_file(use.file))]
    :some_module(pattern) => {
      package = Import { module: pattern.start.cut('.').0 }
      if @paths.targets(package, use.file).may_be_library { search.may_have_fetched_library = true }
      [:some_module(pattern)]
    }
  }

  for at, name in reference.attributes {
    owners = search.distinct(meanings)
    if reference.reads_attribute(at) and owners.any(owner => search.may_be_from_library(owner)) {
      search.trace.library_attributes.add(name)
    }

    meanings = owners.flat_map(owner => @attribute(edit search, owner, name))
  }

  search.distinct(meanings)
}

fn Folder.imported(self, wanted: Import, importer: Size, is_first_part: Bool) -> List<Meaning> {
  targets = @paths.targets(wanted, importer)
  var meanings = targets.in_folder.map(target => {
    Meaning.module(if is_first_part { target.first } else { target.module })
  })

  if targets.may_be_library {
    meanings.push(:library(if is_first_part { wanted.module.cut('.').0 } else { wanted.module }))
  }

  meanings
}

fn Folder.attribute(edit self, edit search: Search, owner: Meaning, name: Str) -> List<Meaning> {
  found: List<Meaning> = match owner {
    :module(path) => @in_module(edit search, path, name)

    // The folder may be a part of a larger package.
    :library(path) if @project.folder_name == "{name}" => [:library("{path}.{name}"), :module("")]
    :library(path) => [:library("{path}.{name}")]
    :defined(class) => @in_class(edit search, class, name)
    :enum_member(value) if name == "value" => [:defined(value)]
    else => []
  }

  if found.is_empty() { search.give_up(name) } else { found }
}

fn Folder.in_module(edit self, edit search: Search, path: Str, name: Str) -> List<Meaning> {
  files = @paths.files_of(path)
  if files.is_empty() { return @submodule(edit search, path, name) }

  files.flat_map(file => {
    if @summary(file) is none { return search.give_up(name) }
    @read_from_outside(edit search, top_level(file, name))
    @in_file(edit search, file, name)
  })
}

fn Folder.read_from_outside(edit self, edit search: Search, name: Name) {
  if @definition(name)?.is_unconditional == false { search.trace.may_be_unbound = true }
}

fn Folder.in_file(edit self, edit search: Search, file: Size, name: Str) -> List<Meaning> {
  found = @held_by(edit search, top_level(file, name))
  if not @paths.is_package_file(file) { return found }

  // Loading a submodule sets this name too, but `from .pay import pay` comes after that.
  path = @paths.of_file(file)
  is_hidden = @paths.files_of(paths.joined(path, name))
    .any(below => search.trace.steps.has(top_level(below, name)))
  if is_hidden { found } else { found + @submodule(edit search, path, name) }
}

fn Folder.submodule(self, edit search: Search, package: Str, name: Str) -> List<Meaning> {
  path = paths.joined(package, name)
  if not @paths.has(path) { return [] }

  search.trace.modules.add(path)
  [:module(path)]
}

fn Folder.held_by(edit self, edit search: Search, name: Name) -> List<Meaning> {
  if search.found.get(name) is some(meanings) { return meanings }
  search.found[name] = []

  var found = List<Meaning>()
  if @definition(name) is some(definition) {
    search.trace.steps.add(name)
    for value in definition.values {
      match value {
        :same_as(at) => found += @follow(edit search, Use { file: name.file, at })
        else => found.push(:defined(name))
      }
    }
  }

  if name.local.scope is none { found += @from_stars(edit search, name) }
  meanings = search.distinct(found)
  search.found[name] = meanings
  meanings
}

// A library's `*` may give any name, unless something after it is sure to set that name.
fn Folder.from_stars(edit self, edit search: Search, name: Name) -> List<Meaning> {
  var found = List<Meaning>(), set_at = 0
  if @definition(name) is some(own) and own.is_unconditional { set_at = own.offsets[0] }

  summary = @parsed(name.file)
  for at in reverse summary.stars() {
    star = summary.references[at]
    :imported(wanted) = star.start else continue
    for source in @imported(wanted, name.file, is_first_part: false) {
      given: List<Meaning> = match source {
        :module(path) if @paths.has(path) => @exported(edit search, path, name.local.name)
        else => if star.site.offset < set_at {
          []
        } else {
          @attribute(edit search, source, name.local.name)
        }
      }

      if given.is_empty() { continue }
      if not star.is_bound { search.trace.may_be_unbound = true }
      set_at = max(set_at, star.site.offset)
      found += given
    }
  }

  found
}

fn Folder.exported(edit self, edit search: Search, path: Str, name: Str) -> List<Meaning> {
  is_exported = @paths.files_of(path).all(file => @summary(file)?.exports.may_have(name) else true)

  found = if is_exported { @in_module(edit search, path, name) } else { [] }
  if not found.is_empty()
      and @paths.files_of(path).any(file => @summary(file)?.exports == :computed) {
    search.trace.may_be_unbound = true
  }

  found
}

// Classes

fn Folder.class(edit self, name: Name) -> Class? {
  [:class(class)] = (try @definition(name)).values else return none
  class
}

fn Folder.in_class(edit self, edit search: Search, owner: Name, name: Str) -> List<Meaning> {
  class = @class(owner) else return []
  attribute = Name { file: owner.file, local: Local { scope: class.scope, name } }
  @read_from_outside(edit search, attribute)
  found = @held_by(edit search, attribute)
  if @lineage(owner) != :enum { return found }
  found.map(meaning => if meaning is :defined(value) {
    Meaning.enum_member(value)
  } else {
    :unknown
  })
}

// A plain class has no bases but Python's own, such as str, and other plain classes.
pub type Lineage = plain | enum | other

pub fn Folder.lineage(edit self, name: Name) -> Lineage {
  if @view.lineages.get(name) is some(known) { return known }
  @view.lineages[name] = :other

  if @class(name) is some(class) { @view.lineages[name] = @lineage_of(name.file, class) }
  @view.lineages[name]
}

pub fn Folder.lineage_of(edit self, file: Size, class: Class) -> Lineage {
  bases = class.bases.map(base => {
    if base is some(at) { @lineage_of_base(Use { file, at }) } else { Lineage.other }
  })

  if class.has_hooks or bases.has(:other) {
    :other
  } else if bases.has(:enum) {
    :enum
  } else {
    :plain
  }
}

fn Folder.lineage_of_base(edit self, base: Use) -> Lineage {
  trace = @trace(base)
  if trace.meanings.any(meaning => meaning is :library(path) and path.starts_with("enum.")) {
    return :enum
  }

  match trace.meaning() {
    some(:defined(class)) => @lineage(class)
    some(:library("builtins.str" | "builtins.int" | "builtins.object")) => :plain
    else => :other
  }
}
