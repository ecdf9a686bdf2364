// What a script fails with when it gets a wrong answer.

pub data Wrong { what: Text }

pub Wrong is Shown {
  fn text(self) -> Text { @what }
}
