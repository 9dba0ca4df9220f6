// Why the input can't be exported, in words for whoever runs the command.
pub data Refusal { message: Text }
