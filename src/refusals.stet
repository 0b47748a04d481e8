// Why a command can't be carried out, in words for the guest who gave it.
pub data Refused { why: Text }
