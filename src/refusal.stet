// Input that was read, but can't be used. The program prints the message, and exits with 1.
pub data Refusal { message: Text }
