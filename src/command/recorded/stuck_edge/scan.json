{"positions": 16, "bands": 1, "interleave": "bil", "first_sweep": "down", "strips": [{"file": "s0.raw", "lines": 140, "x": 0, "y": 0}, {"file": "s1.raw", "lines": 140, "x": 10, "y": 0}], "search_radius": 4}