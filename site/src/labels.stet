// The small pieces that name things in the same way on every screen.
import ../../src/projects { ProjectLabel }

pub view ProjectName(project: ProjectLabel) {
  <span class="project-name color-{project.color}">{project.name}</span>
}
