import system { FakeStdout }

test "the demo tells the zoo's story" {
  var stdout = FakeStdout.new()
  with Console = edit stdout { main() }
  expected = """
    add duck
      + ["feathers", "flies", "swims"]
    add penguin
      + ["feathers", "swims"]
    add swift
      + ["feathers"]
      + ["feathers", "flies"]
    add bat
      + []
      + ["flies"]
      + ["flies", "fur"]
    can't add otter: the insertion would pass the group limit of 8
    ["duck", "penguin"] swim, and also have ["feathers"]
      broader: [["feathers"]]
      narrower: [["feathers", "flies", "swims"]]
    remove duck
      - ["feathers", "flies", "swims"]
    """

  expect stdout.out.utf8_lossy() == "{expected}\n"
}
