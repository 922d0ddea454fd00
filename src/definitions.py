"""Finds the code that one of a module's functions depends on, for known_code.stet."""

import ast
import os

# Calling these can't change what the module's other definitions do.
_HARMLESS = {"frozenset", "functools.cache", "re.compile"}


def code_behind(function, source):
    """Returns the module's statements, except for the definitions that can't affect `function`."""
    statements = ast.parse(source).body
    reached = {function}
    while True:
        kept = [statement for statement in statements if _may_affect(statement, reached)]
        used = {node.id for statement in kept for node in ast.walk(statement) if isinstance(node, ast.Name)}
        if used <= reached:
            break
        reached |= used

    lines = source.split("\n")
    return "\n".join(line for statement in kept for line in lines[_first_line(statement) - 1 : statement.end_lineno])


def other_files(folder, known):
    """Returns the name and contents of each file below a folder, apart from the `known` ones."""
    found = []
    for parent, _, names in os.walk(folder):
        for name in names:
            path = os.path.relpath(os.path.join(parent, name), folder)
            if path not in known and os.path.basename(parent) != "__pycache__":
                with open(os.path.join(folder, path), "rb") as file:
                    found.append(f"\n{path!r} {file.read()!r}")
    return "".join(sorted(found))


def _may_affect(statement, names):
    match statement:
        case ast.Expr(value=ast.Constant()):
            return False
        case ast.FunctionDef(name=name, decorator_list=decorators, args=parameters, returns=result):
            signature = [parameters, result] if result else [parameters]
            rebound = {other for node in ast.walk(statement) if isinstance(node, ast.Global) for other in node.names}
            if names & {name, *rebound}:
                return True
            return not all(map(_is_harmless, decorators)) or any(map(_has_effects, signature))
        case ast.Assign(targets=[ast.Name(id=name)], value=value):
            return name in names or _has_effects(value)
        case ast.Import(names=aliases) | ast.ImportFrom(names=aliases):
            return any((alias.asname or alias.name).split(".")[0] in names | {"*"} for alias in aliases)
    return True  # Any other statement could change anything.


def _has_effects(code):
    """Returns whether code that runs as the module is loaded could do more than give a value."""
    return any(
        isinstance(node, ast.NamedExpr) or isinstance(node, ast.Call) and not _is_harmless(node.func)
        for node in ast.walk(code)
    )


def _is_harmless(callee):
    return ast.unparse(callee) in _HARMLESS


def _first_line(statement):
    return min(node.lineno for node in [statement, *getattr(statement, "decorator_list", [])])
