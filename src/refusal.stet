// A mistake in the scan, or in what was asked of it. The message is for the user.
pub data Refusal { message: Text }
