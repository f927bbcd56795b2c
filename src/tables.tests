pub fn is_indexed_as_unattended(tables: Tables, name: Name) -> Bool { tables.unattended.has(name) }
