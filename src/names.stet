// The name of a project, a job, a shot or an account.
pub type Name = Text where 1 <= it.size <= 200
