// The row of lessons, and what to try in the one that's open.
import ../rules/lessons { Lesson, prompt }
import ../state/course

pub view LessonPicker() {
  <div class="lessons" role="group" aria-label="Lessons">
    for lesson in Lesson.all {
      <button
        class="ghost small"
        aria-pressed={lesson == course.lesson}
        on.click={course.open(lesson)}
      >
        {lesson.title}
      </button>
    }
  </div>
}

pub view Prompt() {
  <p class="prompt">{prompt(course.lesson)}</p>
}
