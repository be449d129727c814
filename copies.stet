// Keeps copies, counts and sums of related records in agreement with their sources.

pub module

import ./src/audit
import ./src/dataset
import ./src/declarations
import ./src/schema
import ./src/values

pub type Table = declarations.Table
pub type Field = declarations.Field
pub type FieldName = schema.FieldName
pub type Schema = schema.Schema
pub type SchemaError = schema.SchemaError

pub type Value = values.Value
pub type Cell = values.Cell
pub type Change = values.Change
pub type Write = values.Write
pub type Dataset = dataset.Dataset
pub type DataError = values.DataError
pub type BatchError = values.BatchError

pub type Audit = audit.Audit
pub type Finding = audit.Finding
pub type Fault = audit.Fault
pub type FrozenDifference = audit.FrozenDifference
pub type UnaddableSum = values.UnaddableSum
