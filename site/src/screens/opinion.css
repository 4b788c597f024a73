.opinion.blunder { color: #b3243a }
