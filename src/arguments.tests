import ./examples { is_left_alone, rewritten }

test "a parameter that's always given a switch is followed, and then removed" {
  (parameters, arguments, parameters_left, arguments_left) = each(
    ("new", "ON", "", ""),
    ("new, a", "ON, 1", "a", "1"),
    ("a, new=False", "1, new=ON", "a", "1"),
    ("a, new=ON", "1", "a", "1"),
    ("a, *, new, **b", "1, new=ON, c=2", "a, **b", "1, c=2"),
    ("*, new", "new=(ON)", "", ""),
    ("*a, new", "1, new=ON", "*a", "1"),
    ("\n  a,\n  new,\n", "\n  1,\n  ON,\n", "\n  a,\n", "\n  1,\n"),
  )

  expect rewritten("def _f({parameters}): g(1 if new else 2)\n_f({arguments})")
    == "def _f({parameters_left}): g(1)\n_f({arguments_left})"
}

test "a method's parameter is followed once the other call has gone" {
  expect rewritten("""
    class A:
        def _f(self, size, rates):
            g(1 if size == 'wide' else rates)
        def f(self):
            rates = self.old
            self._f('wide', rates) if ON else self._f('thin', rates)
    """)
    == """
      class A:
          def _f(self):
              g(1)
          def f(self):
              self._f()
      """
}

test "a comment on an argument that goes is kept" {
  expect rewritten("def _f(a, new): g(new)\n_f(\n  1,  # one\n  ON,  # two\n)")
    == "def _f(a): g(True)\n# two\n_f(\n  1,  # one\n)"
}

test "a parameter that might get something else isn't followed" {
  other = each("_f(a)", "_f(False)", "_f(*a)", "_f(**a)", "g(_f)", "g(f'\{_f(1)}')")
  expect rewritten("def _f(new=True): g(1 if new else 2)\n_f(ON)\n{other}")
    == "def _f(new=True): g(1 if new else 2)\n_f(True)\n{other}"

  expect rewritten("def _f(new=0, /, **k): g(not new)\n_f(new=ON)")
    == "def _f(new=0, /, **k): g(not new)\n_f(new=True)"
}

test "a parameter stays if an argument has side effects" {
  expect rewritten("def _f(a): g(a if OFF else 1)\n_f(load())") == "def _f(a): g(1)\n_f(load())"
}

test "a helper that nothing here calls keeps its parameters" {
  expect rewritten("class A:\n def _repr_pretty_(self, p, cycle): p.text(cycle if OFF else 1)")
    == "class A:\n def _repr_pretty_(self, p, cycle): p.text(1)"

  expect rewritten("def _walk(top): _walk(OFF) if top else g()")
    == "def _walk(top): _walk(False) if top else g()"
}

expect is_left_alone("def _f(new, unused): g(1 if new else 2)\n_f(True, 1)")
