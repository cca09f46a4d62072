# Formula and rollup fields

An HTTP service where administrators add formula fields that reach across linked records.
