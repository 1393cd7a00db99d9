const sample: [u8] = embed "sample.py"

test "the sample's islands and near misses are listed" {
  expect report(python_grammar(), try sample.utf8()) == [
    "2: function name=<greet>",
    "2:   parameter=<name>",
    `2:   parameter=<greeting> default=<_("Hello :)")>`,
    `2: message text=<"Hello :)">`,
    "6: import module=<os.path> module=<xml.etree.ElementTree>",
    "8: function name=<warn>",
    "8:   parameter=<count> type=<int> default=<1>",
    "8:   parameter=<*rest>",
    `9: message text=<"Too many "> prefix=<u> text=<"guests">`,
    "12: message text=<'Still found'>",
    "4: almost a message: expected a string",
    "12: almost a function: expected ')' before an unbalanced bracket",
  ]
}

test "what follows the import of a from statement is listed too" {
  source = "from . import a\nfrom b import (\n  c as d,\n  e,\n)\nfrom f import *"
  expect report(python_grammar(), source) == [
    "1: import module=<a>",
    "2: import module=<c> module=<e>",
    "6: almost an import: expected a word",
  ]
}
