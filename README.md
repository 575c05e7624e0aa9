# Anchored sheet pile wall

Designs an anchored sheet pile wall from a JSON file such as examples/quay.json.
