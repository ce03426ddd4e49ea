// Places that several modules' tests use.

import ./answers { Place }

pub const paris = Place { id: "PAR", label: "Paris" }
pub const parma = Place { id: "PMF", label: "Parma" }
pub const palma = Place { id: "PMI", label: "Palma", keywords: "Mallorca" }
pub const paros = Place { id: "PAS", label: "Páros" }
pub const rome = Place { id: "ROM", label: "Rome" }
