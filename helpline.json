{
  "desks": {
    "housing": ["ann", "hal"],
    "payments": ["bob"],
    "disability": ["dee"],
    "appeals": ["abe"]
  },
  "seniors": ["sam", "sue"],
  "managers": ["meg"],
  "menu": {
    "question": "What are you calling about?",
    "choices": [
      {"name": "rent", "label": "Help with rent", "then": {"ask": {
        "question": "What do you need?",
        "choices": [
          {"name": "apply", "label": "I want to apply", "then": {"desk": "housing"}},
          {"name": "late", "label": "My money is late", "then": {"desk": "housing"}}
        ]
      }}},
      {"name": "disability", "label": "Disability benefit", "then": {"ask": {
        "question": "What do you need?",
        "choices": [
          {"name": "assessment", "label": "An assessment", "then": {"desk": "disability"}},
          {"name": "refused", "label": "I was turned down", "then": {"desk": "appeals"}}
        ]
      }}},
      {"name": "bank", "label": "New bank details", "then": {"desk": "payments"}}
    ]
  }
}
