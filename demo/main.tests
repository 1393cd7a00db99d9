const sample: [u8] = embed "sample.py"

test "the sample's islands and near misses are listed" {
  expect report(python_grammar(), try sample.utf8()) == [
    "2: function name=<greet>",
    "2:   parameter=<name>",
    `2:   parameter=<greeting> default=<_("Hello :)")>`,
    `2: message text=<"Hello :)">`,
    "6: function name=<warn>",
    "6:   parameter=<count> type=<int> default=<1>",
    "6:   parameter=<*rest>",
    `7: message text=<"Too many "> prefix=<u> text=<"guests">`,
    "10: message text=<'Still found'>",
    "4: almost a message: expected a string",
    "10: almost a function: expected ')' before an unbalanced bracket",
  ]
}
