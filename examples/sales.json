{
  "rules": [
    {"x1": 0, "y1": 20, "x2": 240, "y2": 20},
    {"x1": 80, "y1": 40, "x2": 240, "y2": 40},
    {"x1": 0, "y1": 60, "x2": 150, "y2": 60},
    {"x1": 152, "y1": 61, "x2": 239, "y2": 61},
    {"x1": 0, "y1": 80, "x2": 240, "y2": 80},
    {"x1": 0, "y1": 100, "x2": 240, "y2": 100},
    {"x1": 0, "y1": 20, "x2": 0, "y2": 100},
    {"x1": 80, "y1": 22, "x2": 80, "y2": 100},
    {"x1": 240, "y1": 20, "x2": 240, "y2": 100}
  ],
  "words": [
    {"text": "Results", "left": 0, "top": 2, "right": 42, "bottom": 12},
    {"text": "Region", "left": 5, "top": 35, "right": 41, "bottom": 45},
    {"text": "Sales", "left": 145, "top": 25, "right": 175, "bottom": 35},
    {"text": "Q1", "left": 128, "top": 45, "right": 140, "bottom": 55},
    {"text": "Q2", "left": 218, "top": 45, "right": 230, "bottom": 55},
    {"text": "North", "left": 5, "top": 65, "right": 35, "bottom": 75},
    {"text": "120", "left": 122, "top": 65, "right": 140, "bottom": 75},
    {"text": "135", "left": 212, "top": 65, "right": 230, "bottom": 75},
    {"text": "South", "left": 5, "top": 85, "right": 35, "bottom": 95},
    {"text": "98", "left": 128, "top": 85, "right": 140, "bottom": 95},
    {"text": "101", "left": 212, "top": 85, "right": 230, "bottom": 95}
  ]
}
