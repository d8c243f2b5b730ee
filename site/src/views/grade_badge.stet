// A wedding's grade, as it's shown beside the title and on a card.
import ../rules/grade { Grade }

pub view GradeBadge(grade: Grade) { <p class="grade grade-{grade.name}">{grade.label}</p> }
