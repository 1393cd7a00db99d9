# def retired(): _("Not this one")
def greet(name, greeting=_("Hello :)")) -> str:
    """Nor this one: _("Hi")"""
    return greeting + _(name)

def unfinished(items=[gettext('Still found'):
