// Why a command is refused. Each case holds the message for the user.
pub type Failure = bad_robot(Text) | bad_usage(Text)
