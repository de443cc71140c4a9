{"positions": 4, "bands": 2, "interleave": "bil", "first_sweep": "down", "strips": [{"file": "s0.raw", "lines": 5, "x": 0, "y": 0}, {"file": "s1.raw", "lines": 5, "x": 3, "y": 0}]}