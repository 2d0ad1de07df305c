pub const example_job: Str = embed "../../examples/front-end.json"
