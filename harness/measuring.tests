test "a job that breaks a limit, or gives a wrong answer, fails" {
  expect check_time("job", 999ms, 1s) succeeds
  expect check_time("job", 1s, 1s) fails TooSlow { .. }
  expect check_memory(220, 220, "MB") succeeds
  expect check_memory(221, 220, "MB") fails TooMuchMemory { .. }
  expect check_answer(true, "job") succeeds
  expect check_answer(false, "job") fails WrongAnswer { .. }
}
