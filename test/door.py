"""Talks to the built program through pipes, answering each prompt as it comes."""
import os
import subprocess
import threading

PROMPTS = ("Invent a", "Your move:", "Repair ", 'Type "keep N"')


def is_prompted(text, prompts=PROMPTS):
    return text.splitlines()[-1].startswith(prompts)


class Door:
    def __init__(self, *options):
        command = [os.environ["PROGRAM"], *map(str, options)]
        self.lines, self.replies, self.transcript = [], [], ""
        self.process = subprocess.Popen(command, stdin=subprocess.PIPE, stdout=subprocess.PIPE, text=True)

    def read(self):
        """Returns what's printed up to the next prompt, or up to the end."""
        watchdog = threading.Timer(60, self.process.kill)
        watchdog.daemon = True
        watchdog.start()
        text = ""
        for line in self.process.stdout:
            assert line.endswith("\n") and len(line) <= 81, line
            text += line
            if line.startswith(PROMPTS):
                break
        watchdog.cancel()
        self.transcript += text
        return text

    def say(self, line):
        print(line, file=self.process.stdin, flush=True)
        self.lines.append(line)
        self.replies.append(self.read())
        return self.replies[-1]

    def replay(self, lines):
        """Returns all that another run with the same options prints for these lines."""
        run = subprocess.run(self.process.args, input="\n".join(lines), capture_output=True, text=True)
        assert run.stderr == "", run.stderr
        return run.stdout

    def wait(self):
        """Returns the exit code."""
        with self.process:
            return self.process.wait()
