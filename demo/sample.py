# def retired(): _("Not this one")
def greet(name, greeting=_("Hello :)")) -> str:
    """Nor this one: _("Hi")"""
    return greeting + _(name)

import os.path, xml.etree.ElementTree as tree  # import nothing.more

def warn(count: int = 1, *rest,):
    return _("Too many "  # One message, in two strings.
             u"guests",)

def unfinished(items=[gettext('Still found'):
