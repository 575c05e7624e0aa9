{
  "excavation_depth": 7.0,
  "layers": [
    {"name": "Fill", "bottom": 2.5, "unit_weight": 18, "saturated_unit_weight": 20, "friction_angle": 30},
    {"name": "Silty clay", "bottom": 5.4, "unit_weight": 19, "friction_angle": 24, "cohesion": 5},
    {"name": "Dense sand", "bottom": 20, "unit_weight": 19, "saturated_unit_weight": 21, "friction_angle": 36}
  ],
  "water": {"behind": 2.0, "front": 3.0},
  "loads": [
    {"type": "uniform", "pressure": 10},
    {"type": "strip", "pressure": 25, "distance": 3, "width": 2}
  ],
  "anchor_depths": [0.5, 1.0, 1.5, 2.0],
  "passive_factor": 1.5,
  "length_increment": 0.5,
  "sections": [
    {"name": "Light", "mass": 76, "modulus": 600, "allowable_stress": 160},
    {"name": "Medium", "mass": 98, "modulus": 1200, "allowable_stress": 160},
    {"name": "Heavy", "mass": 128, "modulus": 1800, "allowable_stress": 160}
  ],
  "cases": [
    {"name": "No loads", "loads": []},
    {"name": "No least pressure", "least_pressure_gradient": 0},
    {"name": "Low tide", "water": {"behind": 2.0, "front": 3.4}}
  ]
}
