// The demo, with a way for a test to skip ahead in its serials, which would otherwise take hours to wrap.
// SIGUSR1's value becomes the last one used.
#include "../../hosts/c/power.c"

static void skip_serials(int signal_number, siginfo_t *sent, void *context) {
  (void)signal_number, (void)context;
  last_serial = (uint32_t)sent->si_value.sival_int;
}

__attribute__((constructor)) static void allow_skipping(void) {
  sigaction(SIGUSR1, &(struct sigaction){.sa_sigaction = skip_serials, .sa_flags = SA_SIGINFO | SA_RESTART}, NULL);
}
