"""Finds the code that one of a module's functions depends on, for known_code.stet."""

import ast


def code_behind(function, source):
    """Returns the module's statements, except for the definitions that `function` can't reach."""
    statements = ast.parse(source).body
    reached = {function}
    while True:
        kept = [statement for statement in statements if _may_affect(statement, reached)]
        used = {node.id for statement in kept for node in ast.walk(statement) if isinstance(node, ast.Name)}
        if used <= reached:
            break
        reached |= used

    lines = source.split("\n")
    return "\n".join(line for statement in kept for line in lines[_first_line(statement) - 1 : statement.end_lineno])


def _may_affect(statement, names):
    match statement:
        case ast.Expr(value=ast.Constant()):
            return False
        case ast.FunctionDef(name=name) | ast.Assign(targets=[ast.Name(id=name)]):
            return name in names
        case ast.Import(names=aliases) | ast.ImportFrom(names=aliases):
            return any((alias.asname or alias.name).split(".")[0] in names | {"*"} for alias in aliases)
    return True  # Any other statement could change anything.


def _first_line(statement):
    return min(node.lineno for node in [statement, *getattr(statement, "decorator_list", [])])
