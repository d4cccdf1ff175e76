// Retires the switches in a folder that's the whole program. The rules still work on one file at a
// time. This gives them advice from the other files, again and again, until there's no more.
//
// A file that --only doesn't cover is rewritten too, but only as a rehearsal, to find its wrappers.
// The other files have to work with it as it is, so its uses and shields all still count.
import ../facts { Settled }
import ../notes { Note }
import ../privacy { Place }
import ../project { Project }
import ../results { Outcome, Rewrites }
import ../retire { Decision, Skipped }
import ../rewrite { Job, Round }
import ../switches { Switches }
import ./advice { Advice }
import ./behind { LeftBehind }
import ./folder { Folder, Name, top_level }
import ./following
import ./sweep

// The suspects are the files that may check a switch. The uncovered files are those that the patch
// mustn't touch.
pub fn retire_files(
  project: Frozen<Project>,
  switches: Frozen<Switches>,
  suspects: [Size],
  uncovered: Set<Size>,
) -> Rewrites {
  var skipped = Map<Size, Skipped>()
  loop {
    var run = Run.of(Folder(project, switches, uncovered), suspects, skipped)
    if not run.is_spoiled { run.skip_unstable_files() }
    if not run.is_spoiled {
      lookups = run.lookup_decisions()

      // Each of these fails, and so gives its reason.
      _ = run.rewrite_all(run.folder.in_the_way.keys())
      left_behind = run.left_behind().by_file
      return Rewrites { lookups, left_behind, advice: run.advice, outcomes: run.into_outcomes() }
    }

    skipped = take run.skipped
  }
}

type Run {
  folder: Folder,
  suspects: List<Size>,
  skipped: Map<Size, Skipped>,
  outcomes: Map<Size, Outcome> = Map(),  // of the other files
  advice: Map<Size, Advice> = Map(),
  settled: Map<Size, Map<Text, Settled>> = Map(),  // each file's wrappers that are still used
  dropped: Set<Name> = Set(),  // the names that have lost a use
  is_spoiled: Bool = false,  // A file was skipped after others may have counted on its changes.
}

fn Run.of(take folder: Folder, suspects: [Size], take skipped: Map<Size, Skipped>) -> Run {
  var run = Run { folder, suspects, skipped }
  run.advice = following.constant_advice(edit run.folder, suspects)
  _ = run.rewrite_all(suspects)

  // So far, no file has counted on another.
  run.is_spoiled = false
  while run.step() {}
  run.outcomes.retain((file, _) => not run.folder.uncovered.has(file))
  run
}

// Takes the first kind of step that changes any file, and returns whether there was one. A wrapper
// with side effects waits, as it may yet lose them along with an import of its own, and then its
// calls needn't be moved.
fn Run.step(edit self) -> Bool {
  @follow_wrappers(wrapper => wrapper.is_harmless)
    or @advise(following.constant_advice(edit @folder, @suspects))
    or @retry_checks()
    or @remove_unused(:inside_functions)
    or @trim_uncovered_wrappers()
    or @follow_wrappers(wrapper => not wrapper.is_harmless)
    or @remove_unused(:everywhere)
}

fn Run.remove_unused(edit self, extent: sweep.Extent) -> Bool {
  fixed = Set.of(@skipped.keys()).union(@folder.uncovered)
  @advise(sweep.removals(edit @folder, @dropped, fixed, extent))
}

fn Run.trim_uncovered_wrappers(edit self) -> Bool {
  var news = Map<Size, Advice>()
  for file, wrappers in @settled {
    if not @folder.uncovered.has(file) { continue }

    busy = wrappers.filter((_, wrapper) => not wrapper.is_harmless).keys()
    spare = busy.flat_map(name => sweep.spare_imports(edit @folder, top_level(file, name)))
    news[file] = Advice { spare: Set.of(spare) }
  }

  @advise(news)
}

fn Run.follow_wrappers(edit self, is_wanted: fn(Settled) -> Bool) -> Bool {
  var news = Map<Size, Advice>()
  for file in @settled.keys() {
    var followed = Set<Text>()
    loop {
      fresh =
        @settled[file].filter((name, wrapper) => is_wanted(wrapper) and not followed.has(name))
      known = news.get(file)?.wrappers.size
      for name, wrapper in fresh {
        followed.add(name)
        if not following.wrapper(edit @folder, top_level(file, name), wrapper, edit news) {
          @settled[file].swap_remove(name)
        }
      }

      // A chain within one file is followed to its end before the file is parsed again.
      own = news.get(file) else break
      if own.wrappers.size == known { break }
      var given = copy @advice.get(file) else Advice {}
      _ = given.absorb(own)
      @settled[file] = @round(file).settled_names_with(given)
    }
  }

  @advise(news)
}

fn Run.round(self, changed_file: Size) -> read Round {
  :retired(retired) = @outcomes[changed_file] else panic("skipped files are kept apart")
  progress = retired.unfinished else panic("a file that has changed may change again")
  progress.round
}

fn Run.advise(edit self, news: Map<Size, Advice>) -> Bool {
  files = news.keys().filter(file => @advice.get_or_insert(file, Advice {}).absorb(news[file]))
  @rewrite_all(files)
}

// A check may have had to stay for a property's call, which has gone since.
fn Run.retry_checks(edit self) -> Bool { @rewrite_all(results.with_checks_left(@outcomes)) }

// A change costs the folder all its answers, so it only hears of them once all the files are done.
fn Run.rewrite_all(edit self, files: [Size]) -> Bool {
  changed = files.filter(file => @rewrite(file))
  for file in changed {
    if @folder.uncovered.has(file) {
      @folder.rehearse(file, @round(file).tree, @round(file).draft)
    } else {
      @folder.update(file, @round(file).tree, @round(file).draft)
    }

    @settled[file] = @round(file).settled_names()
  }

  for file in changed { @dropped.add_all(@folder.dropped_by(file)) }
  for file in files {
    if not @skipped.has(file) and @has_doomed_use(file) {
      @skip(file, retire.our_fault("left a use of a name that it removes"))
    }
  }

  not changed.is_empty()
}

fn Run.has_doomed_use(edit self, file: Size) -> Bool {
  given = @advice.get(file) else return false
  @folder.parsed(file).references.any(reference => given.doomed.has(reference.site))
}

// Takes a file as far as its advice allows. Returns whether it has changed.
fn Run.rewrite(edit self, file: Size) -> Bool {
  if @skipped.has(file) { return false }

  given = @advice.get(file) else Advice {}
  var before = copy @folder.project.files[file].contents
  outcome = if @outcomes.swap_remove(file) is some(:retired(last))
      and last.unfinished is some(progress) {
    before = copy last.text.bytes
    results.attempt(() => retire.resume(progress, edit @folder.definitions, given))
  } else {
    results.of_job(@job(file, given), edit @folder.definitions)
  }

  match take outcome {
    :skipped(why) => {
      @skip(file, why)
      false
    }
    :retired(retired) => {
      has_changed = retired.text.bytes != before
      if has_changed and not @folder.uncovered.has(file) {
        @folder.definitions.update(file, retired)
      }

      @outcomes[file] = :retired(retired)
      has_changed
    }
  }
}

fn Run.job(edit self, file: Size, given: Advice) -> Job {
  var place = Place { project: @folder.project, file }
  if given != Advice {} or @folder.definitions.candidates.holders.has(file) {
    place.looked_up = @folder.looked_up(file)
    place.settings = @folder.private_settings(file)
  }

  Job { switches: @folder.switches, place, advice: given, is_whole: true }
}

fn Run.skip(edit self, file: Size, take why: Skipped) {
  @outcomes.swap_remove(file)
  @settled.swap_remove(file)
  @skipped[file] = why
  @is_spoiled = true
}

fn Run.skip_unstable_files(edit self) {
  unstable = results.unstable_files(@folder.project, @outcomes, (patched, unfinished) => {
    code = Folder(patched, @folder.switches, @folder.uncovered)
    untouched = @suspects.filter(file => @folder.uncovered.has(file))
    Run.of(code, unfinished + untouched, @skipped).outcomes
  })

  for file, why in unstable { @skip(file, why) }
}

// The option would otherwise seem to do nothing. These aren't advice, since a file that's given any
// may be skipped.
fn Run.lookup_decisions(edit self) -> Map<Size, List<Decision>> {
  var found = Map<Size, List<Note>>()
  for use in @folder.lookups_in_every_module().sorted_by(use => use.file) {
    found.get_or_insert(use.file, []).push(Note {
      offset: @folder.reference(use).used_at,
      message: "this may look up any name, so --whole shields every module",
    })
  }

  Map.of(
    found.keys(),
    file => (file, retire.decisions_in(@folder.project.files[file].contents, found[file])),
  )
}

fn Run.left_behind(edit self) -> LeftBehind {
  var found = LeftBehind()
  if @folder.uncovered.is_empty() { return found }

  for file in @settled.keys().filter(file => not @folder.uncovered.has(file)) {
    for name in @settled[file].keys() { found.add_reads_of(edit @folder, top_level(file, name)) }
  }

  for name in @dropped { found.add_if_unused(edit @folder, name) }
  found
}

fn Run.into_outcomes(take self) -> Map<Size, Outcome> {
  for file, why in @skipped { @outcomes[file] = :skipped(why) }

  var all = (take @outcomes).into_list()
  all.sort_by(entry => entry.0)
  Map.of_pairs(all)
}
