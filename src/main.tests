// Runs the real main on a simulated machine. The tests here are of its streams and exit codes, and
// those in command/ have a file for each other subject.
import server/scenarios { CommandResult, run_command, start_command, write_file }
import ./whole/samples

// Plays a scene on a machine that has the file `list` and the folder `app`. In the folder's text, a
// line such as `--- shop.py` starts each file.
pub fn with_folder(list: Str, app: Str, scene: fn()) {
  scenarios.run(main, autostart: false, () => {
    write_file("list", list)
    for file in samples.files_of(app) { write_file("app/{file.name}", file.contents) }
    scene()
  })
}

// For a scene that's just one command.
pub fn run_on(command: Str, list: Str, app: Str) -> CommandResult {
  var result = CommandResult {}
  with_folder(list, app, () => { result = run_command(command) })
  result
}

pub const cart_app = """
  --- shop/cart.py
  import flags
  show(flags.is_enabled('on'))
  --- broken.py
  this has no switch, and isn't Python
  --- .venv/lib.py
  is_enabled('on')
  --- notes.txt
  is_enabled('on')
  """

const cart_patch = """
  --- a/shop/cart.py
  +++ b/shop/cart.py
  @@ -1,2 +1,2 @@
   import flags
  -show(flags.is_enabled('on'))
  +show(True)

  """

const cart_note = """
  shop/cart.py:1: flags is no longer used here, but may be needed for another reason
  shop/cart.py:2: this is now always True, and the code around it may be simpler

  """

test "the patch goes to standard output, and the decisions to standard error" with scenarios {
  expect run_on("list app", "on = True\n", cart_app)
    == CommandResult { stdout: cart_patch, stderr: cart_note }
}

test "a file that can't be parsed is named, and the others are still patched" with scenarios {
  with_folder("on = True\n", cart_app, () => {
    write_file("app/a.py", "x = 1\nprint 'on'\n")
    write_file("app/b.py", concat(["is_enabled('on') # ", [0xe9]]))
    result = run_command("list app")
    expect result.exit_code == 1 and result.stdout == cart_patch
    expect result.stderr.starts_with("a.py:2: skipped, as it isn't valid Python: ")
    expect result.stderr.ends_with("\nb.py: skipped, as it isn't UTF-8\n{cart_note}")
  })
}

test "a switch that no file names is reported" with scenarios {
  expect run_on("list app", "typo = False", cart_app)
    == CommandResult { stderr: "no file names the switch typo\n" }
}

test "bad input stops the command before it prints a patch" with scenarios {
  with_folder("on = True\n", cart_app, () => {
    expect run_command("list x")
      == CommandResult { exit_code: 2, stderr: "retire: \"x\": no such file or folder\n" }

    expect run_command("list").exit_code == 2
    write_file("list", "on = True\non = False")
    expect run_command("list app") == CommandResult {
      exit_code: 2,
      stderr: "retire: list:2: this switch already has another value\n",
    }
  })
}

test "a list that gives one check two meanings stops the command" with scenarios {
  list = """
    check is_enabled(SWITCH)
    check not is_enabled(SWITCH)
    new_pay = True
    snow = False
    """

  app = """
    --- views.py
    if is_enabled("new_pay"):
        tap()
    """

  stderr = "retire: list:2: an earlier line gives this check the opposite meaning\n"
  expect run_on("list app", list, app) == CommandResult { exit_code: 2, stderr }
}

test "a patch that can't be written is an error" with scenarios {
  with_folder("on = True\n", cart_app, () => {
    process = start_command("list app")
    process.close_output()
    expect process.wait_for_exit(1m) == 3
  })
}
