"""The Python side of python.stet. It turns ast's tree into a flat list, and adds what only tokenize sees."""
import ast
import bisect
import io
import itertools
import keyword
import tokenize
import warnings

from stet import Break, InvalidPython, Kind, Node, Role, Span, Syntax, Value

# Warnings about the code that's read, such as a bad escape in a string, aren't ours to print.
warnings.simplefilter("ignore")


def by_class(table):
    """Leaves out the classes that this Python is too old for."""
    return {getattr(ast, name): result for result, names in table.items() for name in names.split() if hasattr(ast, name)}


KINDS = by_class({
    Kind.source_file: "Module",
    Kind.function: "FunctionDef",
    Kind.async_function: "AsyncFunctionDef",
    Kind.class_definition: "ClassDef",
    Kind.assignment: "Assign AnnAssign",
    Kind.augmented_assignment: "AugAssign",
    Kind.if_statement: "If",
    Kind.while_loop: "While",
    Kind.for_loop: "For AsyncFor",
    Kind.try_statement: "Try TryStar",
    Kind.with_statement: "With AsyncWith",
    Kind.match_statement: "Match",
    Kind.return_statement: "Return",
    Kind.jump: "Raise Break Continue",
    Kind.assertion: "Assert",
    Kind.global_declaration: "Global",
    Kind.nonlocal_declaration: "Nonlocal",
    Kind.expression_statement: "Expr",
    Kind.pass_statement: "Pass",
    Kind.literal: "Constant",
    Kind.identifier: "Name",
    Kind.attribute: "Attribute",
    Kind.subscript: "Subscript",
    Kind.call: "Call",
    Kind.conditional: "IfExp",
    Kind.comparison: "Compare",
    Kind.operation: "BinOp UnaryOp Slice",
    Kind.sequence: "Tuple List Set",
    Kind.dictionary: "Dict",
    Kind.f_string: "JoinedStr FormattedValue TemplateStr Interpolation",
    Kind.lambda_: "Lambda",
    Kind.comprehension: "ListComp SetComp DictComp GeneratorExp",
    Kind.walrus: "NamedExpr",
    Kind.await_expression: "Await",
    Kind.yield_expression: "Yield YieldFrom",
    Kind.starred: "Starred",
    Kind.parameter: "arg",
    Kind.type_parameter: "TypeVar TypeVarTuple ParamSpec",
    Kind.keyword: "keyword",
    Kind.imported_name: "alias",
    Kind.capture: "ExceptHandler MatchAs MatchStar MatchMapping",
    Kind.value_pattern: "MatchValue MatchSingleton",
    Kind.or_pattern: "MatchOr",
    Kind.class_pattern: "MatchClass",
    Kind.for_clause: "comprehension",
})

ROLES = {
    "body": Role.body,
    "orelse": Role.else_body,
    "finalbody": Role.finally_body,
    "handlers": Role.handler,
    "test": Role.condition,
    "ifs": Role.filter,
    "guard": Role.filter,
    "value": Role.operand,
    "values": Role.operand,
    "operand": Role.operand,
    "func": Role.callee,
    "args": Role.argument,
    "keywords": Role.argument,
    "decorator_list": Role.decorator,
    "bases": Role.base,
    "annotation": Role.annotation,
    "returns": Role.annotation,
    "iter": Role.iterable,
}

NOT_CHILDREN = (ast.expr_context, ast.operator, ast.boolop, ast.unaryop, ast.cmpop, ast.type_ignore)
LAYOUT_TOKENS = (tokenize.INDENT, tokenize.DEDENT, tokenize.ENDMARKER)
STRING_STARTS = {kind for kind, name in tokenize.tok_name.items() if name.endswith("STRING_START")}
STRING_ENDS = {kind for kind, name in tokenize.tok_name.items() if name.endswith("STRING_END")}


def parse(source):
    if "\r" in source.replace("\r\n", "\n"):
        raise InvalidPython(0, "a line ends in a lone carriage return")
    try:
        encoding, _ = tokenize.detect_encoding(io.BytesIO(source.encode()).readline)
        if source.encode().decode(encoding) != source:
            raise SyntaxError(f"it's UTF-8, but a comment at its top says {encoding}")
        module = ast.parse(source)
        try:
            check_rules(source, optimize=0)
        except UnicodeEncodeError:
            # Python 3.13 refuses a lone surrogate in a docstring, which a bare string may be for one round.
            check_rules(source, optimize=2)
        tokens = Tokens(source)
    except SyntaxError as error:
        raise InvalidPython(error.lineno or 0, error.msg)
    except (tokenize.TokenError, ValueError, LookupError, RecursionError, MemoryError) as error:
        raise InvalidPython(0, str(error) or "it's nested too deeply")
    return Syntax(flatten(module, tokens), tokens.logical_lines, tokens.comments, tokens.long_strings, tokens.breaks)


def check_rules(source, optimize):
    """Finds what the grammar allows and Python doesn't, such as a nonlocal with no variable. The code is never run."""
    compile(source, "<source>", "exec", ast.PyCF_ALLOW_TOP_LEVEL_AWAIT, dont_inherit=True, optimize=optimize)


class Tokens:
    """The layout of a text."""

    def __init__(self, source):
        self.lines = io.StringIO(source, newline="\n").readlines()
        self.line_starts = [0, *itertools.accumulate(len(line.encode()) for line in self.lines)]
        self.logical_lines, self.comments, self.long_strings, self.breaks = [], [], [], []
        self.groups = {}  # From what's between a pair of grouping parentheses to the same with them.

        brackets, line_start, previous = [], None, None
        previous_end, after_opening = 0, False
        for token in whole_tokens(self.lines):
            if token.type in LAYOUT_TOKENS:
                continue
            start, end = self.offset(*token.start), self.offset(*token.end)
            if token.type == tokenize.COMMENT:
                self.comments.append(Span(start, end))
            elif token.type == tokenize.NL:
                if brackets:
                    self.breaks.append(Break(start, brackets[-1][0]))
            elif token.type == tokenize.NEWLINE:
                if line_start is not None:
                    self.logical_lines.append(Span(line_start, end))
                line_start = previous = None
            else:
                if line_start is None:
                    line_start = start
                if token.start[0] != token.end[0]:
                    self.long_strings.append(Span(start, end))
                if after_opening:
                    brackets[-1].append(start)
                after_opening = token.string in ("(", "[", "{")
                if after_opening:
                    brackets.append([start, token.string == "(" and not is_callable(previous)])
                elif token.string in (")", "]", "}"):
                    opening, is_group, inside = brackets.pop()
                    if is_group:
                        self.groups[inside, previous_end] = Span(opening, end)
                previous, previous_end = token, end

    def offset(self, row, column):
        """tokenize counts characters, and ast counts bytes."""
        if row > len(self.lines):
            return self.line_starts[-1]
        line = self.lines[row - 1]
        return self.line_starts[row - 1] + (min(column, len(line)) if line.isascii() else len(line[:column].encode()))

    def with_parentheses(self, span):
        while span in self.groups:
            span = self.groups[span]
        return span

    def span_of(self, node):
        if isinstance(node, ast.Module):
            return Span(0, self.line_starts[-1])
        if not hasattr(node, "lineno"):
            parts = [self.span_of(child) for child in ast.iter_child_nodes(node)]
            return Span(min(part.start for part in parts), max(part.end for part in parts))
        start = self.line_starts[node.lineno - 1] + node.col_offset
        end = self.line_starts[node.end_lineno - 1] + node.end_col_offset
        if getattr(node, "decorator_list", None):
            line = bisect.bisect(self.logical_lines, self.span_of(node.decorator_list[0])) - 1
            start = self.logical_lines[line].start
        elif getattr(node, "default", None):
            end = self.with_parentheses(self.span_of(node.default)).end
        return Span(start, end)


def whole_tokens(lines):
    """Yields an f-string as one token, as Python did until 3.12."""
    openings = []
    for token in tokenize.generate_tokens(iter(lines).__next__):
        if token.type in STRING_STARTS:
            openings.append(token)
        elif token.type in STRING_ENDS:
            token = openings.pop()._replace(type=tokenize.STRING, end=token.end)
        elif token.type == tokenize.STRING and "\n" in token.string:
            # Some releases of 3.12 miscount this column.
            token = token._replace(end=(token.end[0], len(token.string.rpartition("\n")[2])))
        if not openings:
            yield token


def is_callable(token):
    """Says whether a parenthesis after this token opens a list of arguments or parameters."""
    if token is None:
        return False
    if token.type == tokenize.NAME:
        return not keyword.iskeyword(token.string) or token.string in ("True", "False", "None")
    return token.type != tokenize.OP or token.string in (")", "]", "}", "...")


def flatten(module, tokens):
    nodes = []
    waiting = [(tokens.span_of(module), module, Role.other, 0, False)]
    while waiting:
        span, node, role, parent, in_f_string = waiting.pop()
        kind, text, value = describe(node)
        outer = tokens.with_parentheses(span) if isinstance(node, ast.expr) else span
        position = len(nodes)
        nodes.append(Node(kind, role, parent, span, outer, text, value))

        if kind in (Kind.global_declaration, Kind.nonlocal_declaration):
            nodes += [Node(Kind.declared_name, Role.other, position, span, span, name, None) for name in node.names]
        elif kind not in (Kind.literal, Kind.identifier):
            # Python 3.11's positions inside an f-string can be wrong.
            in_f_string = in_f_string or kind is Kind.f_string
            found = [
                (span if in_f_string else tokens.span_of(child), child, child_role, position, in_f_string)
                for child, child_role in children(node)
            ]
            waiting += reversed(sorted(found, key=lambda entry: entry[0].start))
    return nodes


def children(node):
    for field, content in ast.iter_fields(node):
        for child in content if isinstance(content, list) else [content]:
            if not isinstance(child, ast.AST) or isinstance(child, NOT_CHILDREN):
                continue
            if isinstance(child, ast.arguments):
                yield from parameters(child)
            elif isinstance(child, ast.withitem):
                yield child.context_expr, Role.context
                if child.optional_vars:
                    yield child.optional_vars, Role.target
            elif isinstance(getattr(child, "ctx", None), ast.Store):
                yield child, Role.target
            elif isinstance(getattr(child, "ctx", None), ast.Del):
                yield child, Role.deleted
            else:
                yield child, ROLES.get(field, Role.other)
    if getattr(node, "default", None):
        yield node.default, Role.default_value


def parameters(arguments):
    """Yields a function's parameters, and hangs each default on its parameter."""
    positional = arguments.posonlyargs + arguments.args
    defaults = [*zip(reversed(positional), reversed(arguments.defaults)), *zip(arguments.kwonlyargs, arguments.kw_defaults)]
    for parameter, default in defaults:
        parameter.default = default
    yield from ((parameter, Role.positional) for parameter in positional)
    yield from ((parameter, Role.keyword_only) for parameter in arguments.kwonlyargs)
    yield from ((parameter, Role.variadic) for parameter in (arguments.vararg, arguments.kwarg) if parameter)


def describe(node):
    """Returns a node's kind, text and value."""
    kind = KINDS.get(type(node)) or (Kind.other_statement if isinstance(node, ast.stmt) else Kind.other)
    match node:
        case ast.Name(id=name) | ast.Attribute(attr=name):
            return kind, name, None
        case ast.Constant(value=str(text)):
            encodable = text.encode(errors="replace").decode()
            return kind, encodable, Value.string(text) if encodable == text else None
        case ast.Constant(value=bytes(content)):
            return kind, content.decode(errors="replace"), None
        case ast.Constant(value=constant) | ast.MatchSingleton(value=constant):
            return kind, "", value_of(constant)
        case ast.UnaryOp(op=ast.USub(), operand=ast.Constant(value=int(number) | float(number))):
            return Kind.literal, "", value_of(-number)
        case ast.UnaryOp(op=ast.Not()):
            return Kind.negation, "", None
        case ast.BoolOp(op=operator):
            return Kind.conjunction if isinstance(operator, ast.And) else Kind.disjunction, "", None
        case ast.Compare(ops=operators):
            return kind, " ".join(type(operator).__name__ for operator in operators), None
        case ast.alias(name=name, asname=None):
            return kind, name, None
        case ast.alias(name=name, asname=alias):
            return kind, f"{name} as {alias}", None
        case ast.ImportFrom(module=module, level=dots):
            return kind, "." * dots + (module or ""), None
        case ast.Dict(keys=keys) if None in keys:
            return kind, "**", None
        case ast.comprehension(is_async=1):
            return kind, "async", None
        case ast.MatchClass(kwd_attrs=names):
            return kind, " ".join(names), None
        case ast.arg(arg=name) | ast.keyword(arg=name) | ast.MatchMapping(rest=name):
            return kind, name or "", None
    name = getattr(node, "name", None)
    return kind, name if isinstance(name, str) else "", None


def value_of(constant):
    if constant is None:
        return Value.nothing
    if isinstance(constant, bool):
        return Value.boolean(constant)
    if isinstance(constant, (int, float)) and abs(constant) <= 2**53:
        return Value.number(float(constant))
    return None
