const ortiz = Details { name: "Ortíz & Sons", trade: :plumber, phone: "(415) 555-0102" }

expect look_alike("ortiz and son's plumbing", "", ortiz)
expect look_alike("Ortiz", "", ortiz)
expect look_alike("Luis", "555 0102", ortiz)
expect not look_alike("Ort", "0102", ortiz)
expect not look_alike("Drip Stop", "555-0101", ortiz)
expect not look_alike("", "", Details { ..ortiz, phone: "" })
