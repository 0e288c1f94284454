#!/usr/bin/env python3
# Times the built program, $PROGRAM, on requests in sols of about 3,000 steps whose reports say
# little about where the rover was. There are two sols, and each is hard in its own way:
#
# - The drillings have 3,155 steps: 500 calls of one arm sequence, four calls deep, each of which
#   may drill or wait. Most reports are notes, so a report's number says little about its step.
# - The panoramas have 3,120 steps: ten timed calls of 100 frames each. Only the frames' reports and
#   `finished` arrive, and a panorama may be cut short anywhere, so many frames fit each report.
#
# The slow model can't handle sols this large, so four answers are pinned by a digest, which is the
# first 16 hex digits of the SHA-256 of all that's printed. A digest shows that an answer hasn't
# changed, and not that it's right. To check them, run this in an empty folder:
#
#   PROGRAM=path/to/rover path/to/test/speed.py
#
# It stops at an answer that differs, prints its options and its new digest, and leaves its sol.seq
# and morning.log in that folder. Run the last good build and yours on those files with those
# options, and compare the answers. If you meant every difference, renew the digest by pasting the
# new one below. A change that's only for speed must keep them all.
import hashlib
import os
import random
import subprocess
import sys

# Ten steps should take ten seconds at most, and every drilling about a minute. These limits are
# three times that, since other tests share the machine.
TEN_STEPS, EVERY_DRILLING = 30, 180


def write(plan, reports):
    with open('sol.seq', 'w') as file:
        file.write(plan)
    with open('morning.log', 'w') as file:
        file.writelines(f'{number} {report}\n' for number, report in reports)


def request(seconds, *options):
    command = [os.environ['PROGRAM'], 'sol.seq', 'morning.log', *options]
    try:
        return subprocess.run(command, stdout=subprocess.PIPE, check=True, timeout=seconds).stdout
    except subprocess.TimeoutExpired:
        sys.exit(f'{" ".join(options)} took over {seconds} s')


def expect_answer(digest, seconds, *options):
    actual = hashlib.sha256(request(seconds, *options)).hexdigest()[:16]
    if actual != digest:
        sys.exit(f'{" ".join(options)} has a different answer: digest {actual}, and not {digest}')


def write_drillings(seed, notes):
    """A run of the drillings. `notes` is the share of reports that are notes. A sixth arrive."""
    chance = random.Random(seed).random
    plan = 'sequence arm\naim: do A\nok: if c\ndrill: do D\nelse\nwait: do W\nend\nstow: do S\n'
    run, inner, log = ['arm.aim', 'arm.ok', 'arm.stow'], 'arm', []
    for name, count in ('spot', 4), ('rock', 5), ('site', 5), ('sol', 5):
        calls = ''.join(f'{inner}{i}: call {inner}\n' for i in range(count))
        plan = f'sequence {name}\n{calls}{plan}'
        run = [event for i in range(count) for event in [f'{name}.{inner}{i}'] + run]
        inner = name
    for event in run + ['finished']:
        while chance() < notes:
            log.append('note')
        if event != 'arm.ok':
            log.append(event)
        elif chance() < .5:
            log += ['arm.ok true', 'arm.drill']
        else:
            log += ['arm.ok false', 'arm.wait']
    write(plan, [report for report in enumerate(log, 1) if chance() < 1 / 6])


TEN = range(1, 11)
PANORAMAS = (
    'sequence sol\n' + ''.join(f'p{i}: call pano\nt{i}: timeout 20m\nend\n' for i in TEN)
    + 'sequence pano\n' + ''.join(f'r{i}: call row\n' for i in TEN)
    + 'sequence row\n' + ''.join(f'f{i}: call frame\n' for i in TEN)
    + 'sequence frame\naim: do A\nshot: do S\n'
)


def write_even_panoramas():
    """A record of the panoramas in which every sixth report arrives, and is a shot."""
    shots = [(number, 'frame.shot') for number in range(6, 3400, 6)]
    write(PANORAMAS, shots + [(3500, 'finished')])


def write_random_panoramas(draw):
    """A run in which some panoramas time out. A quarter of the frames' reports arrive."""
    log = []
    for i in TEN:
        pano = [f'sol.p{i}']
        for row in TEN:
            pano.append(f'pano.r{row}')
            for frame in TEN:
                pano += [f'row.f{frame}', 'frame.aim', 'frame.shot']
        log += pano if draw.random() < .7 else pano[:draw.randint(1, len(pano))] + [f'sol.t{i}']
    frames = [report for report in enumerate(log, 1) if report[1].startswith('frame.')]
    write(PANORAMAS, [one for one in frames if draw.random() < .25] + [(len(log) + 1, 'finished')])


def request_ten(draw, pattern, *choices):
    names = [pattern.format(*map(draw.choice, choices)) for _ in TEN]
    request(TEN_STEPS, '--settle', ','.join(names), '--room', str(draw.choice([0, 100, 500, 1200])))


# One hard record of each sol, whose answers are pinned.
write_drillings(5, 0.67)
ten = ','.join(f'site{site}/rock{rock}/spot2/arm1/drill' for site in range(5) for rock in (1, 3))
expect_answer('d44ac002b9a816bd', TEN_STEPS, '--settle', ten, '--room', '100')
expect_answer('25a4eba6de053362', EVERY_DRILLING, '--settle', 'arm.drill', '--room', '500')

write_even_panoramas()
ten = ','.join(f'p{i}/r5/f5/shot' for i in TEN)
expect_answer('9bc63de87e531eb6', TEN_STEPS, '--settle', ten, '--room', '500')
expect_answer('0bc6d32b7e266173', TEN_STEPS, '--settle', 'p8/r5/f5/shot')

# Other records, steps and rooms, which are only timed. The panoramas take a minute between them, so
# they're left to slow/speed.sh.
for seed in range(4):
    draw = random.Random(seed)
    write_drillings(seed, draw.choice([0.5, 0.67, 0.75]))
    request_ten(draw, 'site{}/rock{}/spot{}/arm{}/drill', range(5), range(5), range(5), range(4))
    if '--slow' in sys.argv:
        write_random_panoramas(draw)
        request_ten(draw, 'p{}/r{}/f{}/shot', TEN, TEN, TEN)
