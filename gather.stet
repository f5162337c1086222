// Plans which sources to ask, and in what order, to fill the fields of a record.

pub module

import ./catalog as catalogs

pub type Source = catalogs.Source
pub type Catalog = catalogs.Catalog
pub type CatalogError = catalogs.CatalogError
