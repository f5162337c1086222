// Plans which sources to ask, and in what order, to fill the fields of a record.

pub module
