"""Lets the scripts time the built program."""
import resource, subprocess


def timed_output(command, **options):
    """Returns the output and the processor's time, which a busy machine hardly changes."""
    def used():
        usage = resource.getrusage(resource.RUSAGE_CHILDREN)
        return usage.ru_utime + usage.ru_stime

    before = used()
    return subprocess.check_output(command, text=True, **options), used() - before
