// Why a run stops, and the code that it exits with.

pub table Trouble | exit_code: u8 {
  no_answer       | 1
  bad_input       | 2
  lost_output     | 3
}

pub data Failure { trouble: Trouble, message: Text }

pub fn no_answer(message: Str) -> Failure { Failure { trouble: :no_answer, message } }
pub fn bad_input(message: Str) -> Failure { Failure { trouble: :bad_input, message } }
pub fn lost_output(message: Str) -> Failure { Failure { trouble: :lost_output, message } }
