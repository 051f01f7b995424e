.children-field { --gap: 0.25rem }
