import system { FakeEnv }

// A scene can't set a variable to nothing.
test "an empty code is too short, and isn't taken as no code" with Env = FakeEnv {} {
  Env.vars["COACH_CODE"] = ""
  expect read_policy("127.0.0.1") fails settings.Invalid { .. }
}
