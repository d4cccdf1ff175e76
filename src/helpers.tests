import ./examples { decisions, rewritten, run_beside, with_checks }

test "helpers that only dropped code used go, with their comments" {
  expect rewritten("""
    import a


    # The old way
    def _old(n):
        return _older(n)


    def _older(n):
        return _old(n - 1) + _shared()


    def _shared():
        return 1


    def f():
        def local(): pass
        return _shared() if ON else _old(local)
    """)
    == """
      import a


      def _shared():
          return 1


      def f():
          return _shared()
      """
}

test "a helper that was already unused stays, with all that it uses" {
  idle = "def _a(): _b()\ndef _b(): _a()\ndef _idle(): _old()\ndef _old(): pass\n"
  expect rewritten("{idle}if OFF: _old()\ng") == "{idle}g"
  expect rewritten("def _idle():\n  if OFF: _old()\n  g\ndef _old(): pass")
    == "def _idle():\n  g\ndef _old(): pass"
}

test "a helper that might be needed stays, and is reported" {
  helper = each(
    "@route\ndef _old(): pass",
    "def _old(a=load()): pass",
    "def _old(): pass\n__all__ = ['_old']",
    "def _old(): pass\nglobals()[a]()",
  )

  source = "{helper}\nif OFF: _old()"
  expect rewritten(source) == helper
  expect decisions(with_checks(source))
    == ["1: _old is no longer used here, but may be needed for another reason"]
}

test "a helper that another file imports stays" {
  source = with_checks("def _old(): pass\nif OFF: _old()\n")
  expect run_beside(source, "from shop import _old").text == "def _old(): pass\n"
  expect run_beside(source, "def _old(): pass").text == ""
}

fn with_method(header: Str) -> Text {
  with_checks("{header}\n  def _old(self): pass\n  def f(self): return OFF and self._old()\n")
}

test "a private method goes too" {
  header = each("class A:", "class A(object):", "class B: pass\nclass A(B):")
  expect run_beside(with_method(header), "").text == "{header}\n  def f(self): return False\n"
}

test "a method stays if other code might call it" {
  header =
    each("class A(View):", "class A(metaclass=M):", "getattr(a, b)\nclass A:", "a._old\nclass A:")
  expect run_beside(with_method(header), "").text.contains("def _old")
  expect run_beside(with_method("class A:") + "class B(A, View): pass", "").text
    .contains("def _old")
  expect run_beside(with_method("class A:"), "a._old()").text.contains("def _old")
  expect run_beside(with_method("class A:").replace("_old", "__old"), "a._A__old").text
    .contains("def __old")
}
