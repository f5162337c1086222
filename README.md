# gather

Plans which sources to ask, and in what order, to fill requested fields when each source needs keys that others provide.
