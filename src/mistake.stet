// Something in her job or its sweeps that has it refused. The message is for her to read.
pub data Mistake { message: Text }
