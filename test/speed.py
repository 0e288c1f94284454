#!/usr/bin/env python3
# Times the built program, $PROGRAM, on requests in sols of about 3,000 steps whose reports say
# little about where the rover was.
import hashlib
import os
import random
import subprocess
import sys

# Ten steps should take ten seconds at most, and every drilling about a minute. These limits are
# three times that, since other tests share the machine.
TEN_STEPS, EVERY_DRILLING = 30, 180


def write(plan, reports):
    with open('sol.seq', 'w') as file:
        file.write(plan)
    with open('morning.log', 'w') as file:
        file.writelines(f'{number} {report}\n' for number, report in reports)


def request(seconds, *options):
    command = [os.environ['PROGRAM'], 'sol.seq', 'morning.log', *options]
    try:
        return subprocess.run(command, stdout=subprocess.PIPE, check=True, timeout=seconds).stdout
    except subprocess.TimeoutExpired:
        sys.exit(f'{" ".join(options)} took over {seconds} s')


def expect_answer(digest, seconds, *options):
    if not hashlib.sha256(request(seconds, *options)).hexdigest().startswith(digest):
        sys.exit(f'{" ".join(options)} has a different answer')


def write_drillings(seed, notes):
    """500 drillings, four calls deep. `notes` of the reports are notes, and a sixth arrive."""
    chance = random.Random(seed).random
    plan = 'sequence arm\naim: do A\nok: if c\ndrill: do D\nelse\nwait: do W\nend\nstow: do S\n'
    run, inner, log = ['arm.aim', 'arm.ok', 'arm.stow'], 'arm', []
    for name, count in ('spot', 4), ('rock', 5), ('site', 5), ('sol', 5):
        calls = ''.join(f'{inner}{i}: call {inner}\n' for i in range(count))
        plan = f'sequence {name}\n{calls}{plan}'
        run = [event for i in range(count) for event in [f'{name}.{inner}{i}'] + run]
        inner = name
    for event in run + ['finished']:
        while chance() < notes:
            log.append('note')
        if event != 'arm.ok':
            log.append(event)
        elif chance() < .5:
            log += ['arm.ok true', 'arm.drill']
        else:
            log += ['arm.ok false', 'arm.wait']
    write(plan, [report for report in enumerate(log, 1) if chance() < 1 / 6])


TEN = range(1, 11)
PANORAMAS = (
    'sequence sol\n' + ''.join(f'p{i}: call pano\nt{i}: timeout 20m\nend\n' for i in TEN)
    + 'sequence pano\n' + ''.join(f'r{i}: call row\n' for i in TEN)
    + 'sequence row\n' + ''.join(f'f{i}: call frame\n' for i in TEN)
    + 'sequence frame\naim: do A\nshot: do S\n'
)


def write_panoramas(draw):
    """A run in which some panoramas time out. A quarter of the frames' reports arrive."""
    log = []
    for i in TEN:
        pano = [f'sol.p{i}']
        for row in TEN:
            pano.append(f'pano.r{row}')
            for frame in TEN:
                pano += [f'row.f{frame}', 'frame.aim', 'frame.shot']
        log += pano if draw.random() < .7 else pano[:draw.randint(1, len(pano))] + [f'sol.t{i}']
    frames = [report for report in enumerate(log, 1) if report[1].startswith('frame.')]
    write(PANORAMAS, [one for one in frames if draw.random() < .25] + [(len(log) + 1, 'finished')])


def request_ten(draw, pattern, *choices):
    names = [pattern.format(*map(draw.choice, choices)) for _ in TEN]
    request(TEN_STEPS, '--settle', ','.join(names), '--room', str(draw.choice([0, 100, 500, 1200])))


# The two sols in REVIEWS.md. The digests are of the answers from before requests were made faster.
write_drillings(5, 0.67)
ten = ','.join(f'site{site}/rock{rock}/spot2/arm1/drill' for site in range(5) for rock in (1, 3))
expect_answer('d44ac002b9a816bd', TEN_STEPS, '--settle', ten, '--room', '100')
expect_answer('25a4eba6de053362', EVERY_DRILLING, '--settle', 'arm.drill', '--room', '500')

write(PANORAMAS, [(number, 'frame.shot') for number in range(6, 3400, 6)] + [(3500, 'finished')])
ten = ','.join(f'p{i}/r5/f5/shot' for i in TEN)
expect_answer('9bc63de87e531eb6', TEN_STEPS, '--settle', ten, '--room', '500')
expect_answer('0bc6d32b7e266173', TEN_STEPS, '--settle', 'p8/r5/f5/shot')

# Other sols of both kinds, with other steps and rooms. The panoramas take a minute between them, so
# they're left to slow/speed.sh.
for seed in range(4):
    draw = random.Random(seed)
    write_drillings(seed, draw.choice([0.5, 0.67, 0.75]))
    request_ten(draw, 'site{}/rock{}/spot{}/arm{}/drill', range(5), range(5), range(5), range(4))
    if '--slow' in sys.argv:
        write_panoramas(draw)
        request_ten(draw, 'p{}/r{}/f{}/shot', TEN, TEN, TEN)
