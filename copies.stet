// Keeps copies, counts and sums of related records in agreement with their sources.

pub module

import ./src/declarations
import ./src/schema

pub type Table = declarations.Table
pub type Field = declarations.Field
pub type FieldName = schema.FieldName
pub type Schema = schema.Schema
pub type SchemaError = schema.SchemaError
