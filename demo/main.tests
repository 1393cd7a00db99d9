const sample: [u8] = embed "sample.py"

test "the sample's islands and near misses are listed" {
  expect report(python_grammar(), try sample.utf8()) == [
    `2: function name=<greet> parameters=<name, greeting=_("Hello :)")>`,
    `2: message text=<"Hello :)">`,
    "6: message text=<'Still found'>",
    "4: almost a message: expected a string",
    "6: almost a function: expected ')' before an unbalanced bracket",
  ]
}
