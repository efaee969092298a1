[
  {
    "id": "101",
    "title": "Two Sugars",
    "author": "Ann Lee",
    "rating": "T",
    "fandoms": ["Captain America"],
    "tags": ["stucky", "platonic Sam/Steve", "coffeeshop", "College AU", "tw: blood", "no beta"],
    "summary": "Bucky takes the early shift.",
    "text": "The bell over the door rang at six."
  },
  {
    "id": "102",
    "title": "The Long Way Home",
    "author": "Ann Lee",
    "rating": "Mature",
    "fandoms": ["SPN", "MCU"],
    "warnings": ["None"],
    "tags": ["Sam", "Dean x Cas", "smut"]
  },
  {
    "id": "103",
    "title": "Eight Legs",
    "author": "moth_writes",
    "rating": "G",
    "fandoms": ["Discworld"],
    "warnings": ["spiders"],
    "tags": ["Sam", "Christmas"]
  },
  {
    "id": "104",
    "title": "Everything at Once",
    "author": "moth_writes",
    "rating": "M",
    "fandoms": ["Supernatural"],
    "warnings": ["torture", "deathfic"],
    "tags": ["Sam & Dean", "h/c", "road trip"]
  }
]
