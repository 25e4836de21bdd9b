// A mistake in what the user supplied, in words for that user.
pub data Problem { message: Text }
