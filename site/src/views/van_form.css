.name { margin: 0; padding: 0.8rem 0.9rem }
